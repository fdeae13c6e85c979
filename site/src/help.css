.help { width: min(42rem, 100vw - 1.5rem); max-width: none; }
.help li { margin: 0.3rem 0; }
.help li b { color: #ffe9bd; font-weight: 600; }

.shadows { display: grid; grid-template-columns: repeat(3, 1fr); gap: 0.9rem; }
figure { margin: 0; }
figcaption { display: grid; margin-top: 0.3rem; font-size: 0.8rem; }
figcaption b { color: var(--paper); font-size: 0.95rem; }
.near { --width: 3; --start: 2; }
.middle { --width: 2; --start: 2; }
.far { --width: 1; --start: 3; }

/* The sample wall is seven cells by three. */
.sample {
  position: relative;
  aspect-ratio: 7 / 3;
  background:
    linear-gradient(#3a2c4255 1px, transparent 0) 0 0 / 100% calc(100% / 3),
    linear-gradient(90deg, #3a2c4255 1px, transparent 0) 0 0 / calc(100% / 7) 100%,
    #ffd98a;
}
.sample span {
  position: absolute;
  bottom: 0;
  left: calc(100% / 7 * var(--start));
  width: calc(100% / 7 * var(--width));
  aspect-ratio: 1;
  background: #0a0710;
  --shift: calc(100% * (var(--width) - 1) / var(--width));
}
@media (prefers-reduced-motion: no-preference) {
  .sample span { animation: to-and-fro 3.2s step-end infinite; }
}
@keyframes to-and-fro {
  25% { translate: var(--shift); }
  50% { translate: 0; }
  75% { translate: calc(-1 * var(--shift)); }
}

.legend {
  display: grid;
  grid-template-columns: auto auto;
  justify-content: start;
  gap: 0.45em 1.3em;
  padding: 0;
  color: #c5b9d1;
  font-size: 0.9em;
  list-style: none;
}
.legend li { display: flex; align-items: center; gap: 0.55em; margin: 0; }
.legend i { flex: none; width: 1.35em; height: 1.35em; outline: 1px solid #ffffff30; }
.lit { background: #ffd98a; }
.shaded { background: #0a0710; }
.waiting { background: radial-gradient(circle, #6ec1ff 18%, #0a0710 22%); }
.covered { background: repeating-linear-gradient(135deg, #5d5470 0 5px, #746c85 0 6px); }
