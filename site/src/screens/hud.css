/* During a run, every word has to be above the camera's ceiling. That leaves the top eighth of a
   wide screen, which is 40 px at the least, and more of an upright one. */
.hud {
  position: absolute; inset: 0 0 auto;
  display: grid; grid-template: "words clock tools" / 1fr auto 1fr; gap: 0 1rem; align-items: start;
  padding: min(1.4vh, 1rem) 1rem 1.5rem;
  background: linear-gradient(rgb(16 13 38 / 0.6), transparent);
  text-shadow: 0 1px 4px rgb(16 13 38 / 0.8);
  line-height: 1.2;
}
.hud p, h1 { margin: 0; }
.where, .advice { grid-area: words; }
.under-hint { visibility: hidden; }
h1 { font-size: 1.1rem; line-height: inherit; }
h1 small { font-weight: 400; color: inherit; opacity: 0.8; white-space: nowrap; }
p.best { color: var(--best); font-size: 0.9rem; }
.tools { grid-area: tools; display: flex; gap: 0.4rem; justify-content: end; text-shadow: none; }

.clock {
  grid-area: clock;
  display: grid; grid-template-columns: 1fr auto 1fr; align-items: center;
  width: min(24rem, 32vw); text-align: center; font-variant-numeric: tabular-nums;
}
.progress, .dawn { grid-column: 1 / -1; }
[role=timer] { grid-column: 2; font-size: clamp(1.2rem, 4.5vh, 2.4rem); font-weight: 800; line-height: 1.1; }
.dawn { color: var(--lamplighter); font-size: 0.85rem; }

/* It spills out to the right, so that a longer name doesn't move the clock. */
.jar { display: flex; align-items: center; gap: 0.4rem; width: 0; padding-left: 0.9rem; font-size: 0.9rem; white-space: nowrap; }
.jar i { flex: none; width: 0.8rem; height: 1rem; border: 1.5px solid; border-top-width: 3.5px; border-radius: 0.1rem 0.1rem 0.3rem 0.3rem; }

.progress { position: relative; height: 2px; margin-block: 0.45rem; background: rgb(255 255 255 / 0.35); }
.progress i { position: absolute; top: 1px; width: 8px; height: 8px; border-radius: 50%; translate: -50% -50%; }
i.best { background: var(--best); }
i.lamplighter { background: var(--lamplighter); }
.progress i.her { width: 12px; height: 12px; background: var(--her); }

.advice { pointer-events: none; font-size: clamp(0.8rem, min(2.1vh, 1.4vw), 1.1rem); }
.advice p { width: fit-content; padding: 0.3em 0.6em; border-radius: 0.6em; background: var(--glass); outline: 1px solid var(--lamplighter); }

/* Until the clock starts she's on the pavement, so the first line can hang below the rest. */
.advice.before-start { grid-area: auto; position: absolute; inset: calc(100% - 1.2rem) 1rem auto; text-align: center; }
.before-start p { margin-inline: auto; }
kbd { color: inherit; }

/* A thumb may rest on it, so it mustn't select or scroll, and has to fit on a short screen. */
.paused { display: grid; gap: 0.6rem; width: 17rem; touch-action: none; user-select: none; -webkit-user-select: none; }
.paused > * { margin: 0; }
@media (max-height: 360px) { .paused { gap: 0.3rem; padding-block: 0.5rem; } }

/* The clock gives up the middle if a hint needs the width. */
@media (max-width: 600px), (max-height: 700px) {
  .hud { column-gap: 0.5rem; padding: 2px 0.5rem 1.5rem; }
  .hud:not(.watching) .where { min-width: min(17rem, 100vw - 18.5rem); }
  h1 { font-size: 1rem; }
  p.best { font-size: 0.8rem; }
  .advice p { padding-block: 0.1em; }
  .clock { grid-template-columns: 1fr auto minmax(6.75rem, 1fr); width: clamp(10.5rem, 28vw, 24rem); }
  [role=timer] { font-size: clamp(1.2rem, min(4.5vh, 3.4vw), 2.4rem); line-height: 1; }
  .dawn { font-size: 0.75rem; line-height: 1; }
  .jar { padding-left: 0.5rem; font-size: 0.75rem; }
  .progress { margin-block: 0.1rem; }
}

/* The first row is as tall as any hint, so that one doesn't move the clock. */
@media (max-width: 600px) and (max-aspect-ratio: 4 / 5) {
  .hud { grid-template: "words tools" minmax(3.6rem, auto) "clock clock" / 1fr auto; padding: 0.4rem 1rem 1.5rem; }
  .clock { grid-template-columns: 1fr auto 1fr; width: 100%; }
  .dawn { grid-area: 1 / 1; text-align: start; }
  [role=timer] { font-size: min(4.5vh, 8vw, 2.4rem); }
  [role=timer], .jar { grid-row: 1; }
  .progress { margin-block: 0.4rem 0; }
}
