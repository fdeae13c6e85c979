<svg xmlns="http://www.w3.org/2000/svg" viewBox="0 0 8 8">
  <rect width="8" height="8" rx="1.2" fill="#ffd98a"/>
  <path d="M1 4h3v3H1zM5 2h2v2H5zM2 1h1v1H2z" fill="#0a0710"/>
</svg>
