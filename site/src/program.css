.program { width: min(60rem, 100vw - 1.5rem); max-width: none; }

.tickets {
  display: grid;
  grid-template-columns: repeat(auto-fill, minmax(8.2rem, 1fr));
  gap: 1rem 0.9rem;
  padding: 0;
  list-style: none;
}
.tickets li { margin: 0; }
.tickets a { display: grid; gap: 0.1rem; color: inherit; text-decoration: none; font-size: 0.85rem; }
.tickets b { margin-top: 0.3rem; font-weight: 600; }

.poster, .curtain { width: 100%; height: auto; aspect-ratio: 4 / 3; border-radius: 6px; }
.poster { fill: #0a0710; shape-rendering: crispEdges; }
.curtain {
  display: grid;
  place-items: center;
  background:
    linear-gradient(#0008, transparent 45%),
    repeating-linear-gradient(90deg, #4a0c1c, #93203a 6.25%, #4a0c1c 12.5%);
  font: 2.2rem var(--font-heading);
  color: #ffd98a;
}
.tickets a:hover > :first-child { filter: brightness(1.15); }
.tickets a[aria-current] > :first-child { outline: 2px solid #ffd98a; outline-offset: 2px; }

.extra {
  display: flex;
  flex-flow: row wrap;
  align-items: center;
  gap: 0.5rem;
  max-width: none;
  padding-top: 1rem;
  border-top: 1px solid #ffffff1c;
}
.extra p { display: grid; flex: 1 1 16rem; margin: 0; }
.extra select { width: auto; }
.extra :is(button, a) { margin: 0; align-self: center; }

@media (max-width: 30rem) {
  .tickets { grid-template-columns: repeat(3, 1fr); gap: 0.7rem 0.5rem; }
  .tickets a { font-size: 0.75rem; line-height: 1.25; }
}
