.hud {
  position: absolute; inset: 0 0 auto;
  display: grid; grid-template-columns: 1fr auto 1fr; gap: 0.25rem 1rem; align-items: start;
  padding: clamp(0.3rem, 1.6vh, 1rem) 1rem 1.5rem;
  background: linear-gradient(rgb(16 13 38 / 0.6), transparent);
  text-shadow: 0 1px 4px rgb(16 13 38 / 0.8);
}
.hud p, h1 { margin: 0; }
h1 { font-size: 1.1rem; }
h1 small { font-weight: 400; color: inherit; opacity: 0.8; white-space: nowrap; }
p.best { color: var(--best); font-size: 0.9rem; }
.tools { display: flex; gap: 0.4rem; justify-content: end; text-shadow: none; }

.clock {
  display: grid; grid-template-columns: 1fr auto 1fr; align-items: center;
  width: min(24rem, 32vw); text-align: center; font-variant-numeric: tabular-nums;
}
.progress, .dawn { grid-column: 1 / -1; }
[role=timer] { grid-column: 2; font-size: clamp(1.2rem, 4.5vh, 2.4rem); font-weight: 800; line-height: 1.1; }
.dawn { color: var(--lamplighter); font-size: 0.85rem; }

/* It spills out to the right, so that a longer name doesn't move the clock. */
.jar { display: flex; align-items: center; gap: 0.4rem; width: 0; padding-left: 0.9rem; font-size: 0.9rem; white-space: nowrap; }
.jar i { flex: none; width: 0.8rem; height: 1rem; border: 1.5px solid; border-top-width: 3.5px; border-radius: 0.1rem 0.1rem 0.3rem 0.3rem; }

.progress { position: relative; height: 2px; margin-block: 0.45rem; background: rgb(255 255 255 / 0.35); }
.progress i { position: absolute; top: 1px; width: 8px; height: 8px; border-radius: 50%; translate: -50% -50%; }
i.best { background: var(--best); }
i.lamplighter { background: var(--lamplighter); }
.progress i.her { width: 12px; height: 12px; background: var(--her); }

.advice { position: absolute; inset: auto 1rem 1.2vh; text-align: center; pointer-events: none; }
.advice p { display: inline-block; margin: 0; padding: 0.3em 1em; border-radius: 1em; background: var(--glass); font-size: clamp(0.8rem, 2.1vh, 1.1rem); }
.advice.above-thumbs { inset-inline: 12rem 12.5rem; }
@media (orientation: portrait) { .advice.above-thumbs { inset: auto 6.5rem 10rem 1rem; } }
kbd { color: inherit; }

.paused { display: grid; gap: 0.6rem; width: 17rem; }
.paused > * { margin: 0; }

@media (max-width: 600px) {
  .hud { grid-template-columns: 1fr auto; }
  .clock { grid-area: 2 / 1 / auto / -1; width: 100%; }
  .jar { padding-left: 0.5rem; font-size: 0.75rem; }
}
