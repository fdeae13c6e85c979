@import "stet/look";

@palette { color: #f2b84b }

:root {
  --font-heading: "Iowan Old Style", "Palatino Linotype", Palatino, Georgia, "Liberation Serif", serif;
  --radius: 10px;
  --room: #120e1a;
  background: var(--room);
}

/* The page fills the window, and the stage gets whatever the bars above and below it leave. */
.house {
  display: grid;
  grid-template: auto 1fr auto / minmax(0, 1fr);
  min-height: 100dvh;
  background: radial-gradient(ellipse 70% 80% at 12% 68%, #2e2027, transparent), var(--room);
}

.house > header { display: flex; align-items: center; gap: 0.5rem; padding: 0.6rem 1.5rem; }
.house > footer { min-height: 6rem; }
h1 { font-size: 1.45rem; font-weight: 500; color: #ffe9bd; }

main { container-type: size; display: grid; place-items: center; min-height: 24rem; }

/* These proportions are those of Shape, in src/stage/layout.stet. */
.stage { position: relative; }
.stage.wide { aspect-ratio: 1240 / 620; width: min(100cqw, 100cqh * 1240 / 620); }
.stage.tall { aspect-ratio: 380 / 740; width: min(100cqw, 100cqh * 380 / 740); }
.stage canvas { position: absolute; inset: 0; width: 100%; height: 100%; }
