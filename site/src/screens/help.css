.help { display: grid; gap: 0.8rem; width: min(41rem, 100vw - 1.5rem); max-width: none; }
.help > * { margin: 0; }
.help > p { color: inherit; }
ul { padding-inline-start: 1.1rem; list-style: disc; }
li { margin-block: 0.15rem; }
kbd { color: inherit; }

.sampler { display: grid; gap: 0.8rem; padding: 0.8rem; border-radius: 0.7rem; background: #2f2860; }
.lamps { display: flex; flex-wrap: wrap; justify-content: center; gap: 0.3rem 1.5rem; }
.awnings { display: grid; grid-template-columns: repeat(5, 1fr); gap: 0.5rem; text-align: center; font-size: 0.8rem; }
.awnings div > * { display: block; }
i { height: 1.4rem; margin-bottom: 0.3rem; }
.stitched { outline: 1.5px dashed; outline-offset: -4px; }
