@import "stet/look";

@palette { color: #f2b84b }

:root {
  --font-heading: "Iowan Old Style", "Palatino Linotype", Palatino, Georgia, "Liberation Serif", serif;
  --radius: 10px;
  --room: #120e1a;
  background: var(--room);
}

/* The page fills the window, and the stage gets whatever the bars above and below it leave. */
.house {
  display: grid;
  grid-template: auto 1fr auto / minmax(0, 1fr);
  min-height: 100dvh;
  background: radial-gradient(ellipse 70% 80% at 12% 68%, #2e2027, transparent), var(--room);
}

.house > header { display: flex; align-items: center; gap: 0.5rem; padding: 0.6rem 1.5rem; }
h1 { margin: 0; font-size: 1.45rem; font-weight: 500; color: #ffe9bd; }
.house > header h2 {
  flex: 1;
  margin: 0 0 0 1rem;
  font-size: 1.15rem;
  font-weight: 400;
  color: #d9cde4;
}
.house > header h2 small {
  display: inline;
  margin-left: 0.4rem;
  font: 0.8rem var(--font-sans);
  color: #a99cb5;
}

main { container-type: size; display: grid; place-items: center; min-height: 24rem; }

/* These proportions are those of Shape, in src/paint/layout.stet. */
.stage { position: relative; container-type: inline-size; user-select: none; }
.stage.wide { aspect-ratio: 1240 / 620; width: min(100cqw, 100cqh * 1240 / 620); }
.stage.tall { aspect-ratio: 380 / 740; width: min(100cqw, 100cqh * 380 / 740); }
.stage.low { aspect-ratio: 844 / 312; width: min(100cqw, 100cqh * 844 / 312); }
.stage canvas {
  position: absolute;
  inset: 0;
  width: 100%;
  height: 100%;
  touch-action: pan-y pinch-zoom;
}

/* In a play, a finger that goes up or down is carrying the lamp, so it mustn't scroll. */
.stage.playing canvas { cursor: grab; touch-action: pinch-zoom; }

/* Labels are sized with the stage, so that they keep to the room that the layout leaves them. */
.pinned { position: absolute; width: 0; height: 0; font-size: clamp(0.65rem, 1.2cqw, 1.3rem); }
.tall .pinned { font-size: 3.3cqw; }
.pinned > * { position: absolute; margin: 0; white-space: nowrap; font-size: inherit; }

.lamp { translate: -50% calc(-100% - 0.55em); padding: 0.1em 0.7em; color: #a99cb5; }
.lamp[aria-pressed="true"] { color: #ffd98a; }

/* These match paper_color, in src/paint/brush.stet. */
.near { --paper: #ff8fb1; }
.middle { --paper: #5fd6b0; }
.far { --paper: #b9a3ff; }

.tally {
  translate: -50% 0;
  padding: 0.2em 0.8em;
  border: 1px solid color-mix(in srgb, var(--paper) 45%, transparent);
  border-radius: 1em;
  background: var(--room);
  color: var(--paper);
  pointer-events: none;
}
.tally b { color: #fff6e3; font-weight: 600; font-variant-numeric: tabular-nums; }
.tally.met { background: var(--paper); color: var(--room); }
.tally.met b { color: inherit; }
.tally.over { background: #c62f35; border-color: #c62f35; color: white; }
.tall .tally {
  display: grid;
  translate: 0.55em -50%;
  padding: 0.2em 0.3em;
  border-radius: 0.5em;
  line-height: 1.25;
  font-size: 0.9em;
}

.house > footer {
  display: flex;
  align-items: center;
  gap: 0.5rem 2rem;
  min-height: 6rem;
  overflow-y: clip;
  padding: 0.5rem 1.5rem;
  border-top: 1px solid #ffffff14;
  background: #0d0a14;
}
.words { flex: 1; }
.words p { margin: 0.1rem 0; }
.words [role="status"] { font-size: 1.05rem; line-height: 1.35; color: #fff6e3; }
.words .aside { color: #a99cb5; font-size: 0.9rem; }
.caution, .words .caution { color: #ffd98a; }
.words .hint { max-width: 46rem; font-size: 1rem; }
.words .caption { font: italic 1.45rem/1.25 var(--font-heading); color: #ffe9bd; }

.tools { display: flex; align-items: center; gap: 0.4rem; }
.tools select { width: auto; }
.hint-button { min-width: 5.8rem; }

/* Toasts would otherwise cover the tools. */
.toasts { --toasts-inset: 3.5rem 1rem auto auto; }

dialog { background: #1b1526; }
dialog > header { display: flex; align-items: center; gap: 1rem; }
dialog > header h2 { flex: 1; margin: 0; font-size: 1.5rem; font-weight: 500; color: #ffe9bd; }

/* An upright window gets the tall stage, and scrolls rather than make it too small for a finger. */
@media (orientation: portrait) {
  main { min-height: min(100vw * 740 / 380, 41.5rem); }
  .house {
    background: radial-gradient(ellipse 90% 45% at 50% 82%, #2e2027, transparent), var(--room);
  }
  .house > footer { position: sticky; bottom: 0; }
}

@media (max-width: 62rem) {
  .tools .segmented svg { display: none; }
}

@media (max-width: 50rem) {
  .house > header {
    display: grid;
    grid-template-columns: 1fr auto auto;
    gap: 0 0.1rem;
    padding: 0.35rem 0.5rem 0 0.8rem;
  }
  .house > header h1 { font-size: 1.1rem; line-height: 1.2; }
  .house > header h2 { grid-row: 2; margin: 0; font-size: 0.85rem; line-height: 1.2; }
  .house > header button { grid-row: 1 / 3; }

  .house > footer {
    flex-direction: column;
    align-items: stretch;
    justify-content: end;
    gap: 0.3rem;
    min-height: 0;
    padding: 0.3rem 0.8rem 0.5rem;
  }
  .words { flex: none; min-height: 3.8rem; align-content: center; }
  .words [role="status"], .words .hint { font-size: 0.88rem; }
  .words .caption { font-size: 1.15rem; }
  .words .aside { font-size: 0.78rem; line-height: 1.3; }
  .tools { flex-wrap: wrap; justify-content: space-between; gap: 0.2rem; }
  .tools > button:not(.icon) { min-width: 0; padding-inline: 0.6rem; }

  /* These buttons keep only their icons, and their words are left for screen readers. */
  .folding span { position: absolute; clip-path: inset(50%); width: 1px; overflow: hidden; }
}

/* The tools keep to one row, down to a width of 360 pixels. */
@media (max-width: 30rem) {
  .house > footer { padding-inline: 0.5rem; }
  .tools { gap: 0.1rem; }
  .tools > button:not(.icon), .tools .segmented button { padding-inline: 0.5rem; font-size: 0.9rem; }
  .tools .segmented button { flex: none; min-width: 2.5rem; padding-inline: 0.4rem; }
  .hint-button svg { display: none; }
  .tools > button.icon { width: 2.3rem; min-width: 0; padding-inline: 0; }
  .tools select { padding-inline: 0.4rem 1.6rem; }
}

/* On a phone's side nothing scrolls, and the heading takes the stage's empty corner. */
.on-its-side {
  position: relative;
  grid-template: minmax(0, 1fr) auto / minmax(0, 1fr);
  height: 100dvh;
}
.house.on-its-side > header {
  position: absolute;
  z-index: 1;
  display: grid;
  grid-template-columns: 1fr auto auto;
  gap: 0;
  width: 44%;
  padding: 0.3rem 0 0 0.8rem;
}
.house.on-its-side > header h1 { font-size: clamp(0.85rem, 2.3vw, 1.1rem); line-height: 1.2; }
.house.on-its-side > header h2 { grid-row: 2; margin: 0; font-size: 0.85rem; line-height: 1.2; }
.house.on-its-side > header button { grid-row: 1 / 3; }
.on-its-side main { min-height: 0; }
.low canvas { touch-action: pinch-zoom; }
.low .pinned { font-size: max(0.7rem, 1.55cqw); line-height: 1.2; }
.low .lamp { translate: -50% calc(-100% - 0.2em); padding-block: 0; line-height: inherit; }
.low .tally { padding: 0 0.7em; line-height: inherit; }

.house.on-its-side > footer {
  flex-direction: row;
  align-items: center;
  gap: 0.7rem;
  min-height: 4.85rem;
  padding: 0.2rem 0.8rem;
}
.on-its-side .words { flex: 1; min-height: 0; }
.on-its-side .words [role="status"]:not(.caption) { font-size: 0.85rem; line-height: 1.2; }
.on-its-side .words [role="status"].lengthy { font-size: 0.75rem; line-height: 1.15; }
.on-its-side .words .caption { font-size: 1.15rem; }
.on-its-side .words .aside { font-size: 0.78rem; line-height: 1.2; }
.on-its-side .tools { flex-wrap: wrap; justify-content: end; gap: 0.2rem; }
.on-its-side .tools .segmented svg { display: none; }
.on-its-side .tools > button:not(.icon) { min-width: 2.5rem; padding-inline: 0.6rem; }
.on-its-side .folding span { position: absolute; clip-path: inset(50%); width: 1px; overflow: hidden; }
@media (max-width: 50rem) {
  .on-its-side .tools { width: 15.5rem; }
  .on-its-side .tools:has(.segmented) { width: 13.75rem; }
  .on-its-side .segmented { width: 100%; }
  .on-its-side .segmented button { flex: auto; padding-inline: 0.4rem; }
}
