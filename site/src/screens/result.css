.result { width: min(52rem, 100vw - 1.5rem); max-width: none; text-align: center; }
.result > * { margin: 0; }
@media (max-height: 360px) { .result { padding-block: 0.5rem; } }
h2 { font-size: 1.3rem; }
.time { color: inherit; font-size: clamp(2rem, 9vh, 4rem); font-weight: 800; line-height: 1.15; }

.verdicts, figcaption, .buttons { display: flex; flex-wrap: wrap; justify-content: center; }
.verdicts { gap: 0.1rem 1.5rem; padding: 0; list-style: none; }
.verdicts li { margin: 0; }
.best { color: var(--best); }
.lamplighter { color: var(--lamplighter); }
.her { color: #fff; }
.edging { color: #100d26; }

.result figure { margin-block: clamp(0.4rem, 2.5vh, 1.5rem); }
svg { display: block; width: 100%; height: clamp(3.5rem, 15vh, 7.5rem); border-radius: 0.5rem; background: #100d26; }
rect { opacity: 0.4; }
path { fill: none; stroke: currentColor; stroke-linejoin: round; vector-effect: non-scaling-stroke; }
path.lamplighter { opacity: 0.75; }
figcaption { gap: 1.5rem; margin-top: 0.3rem; font-size: 0.8rem; }
figcaption span::before { content: ""; display: inline-block; width: 1rem; margin-right: 0.4rem; border-top: 2px solid; vertical-align: middle; }
figcaption .lamplighter::before { border-top-width: 5px; }

.buttons { gap: 0.5rem; }
