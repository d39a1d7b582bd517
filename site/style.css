@import "stet/look";

@palette { color: #8a6cff }

:root {
  --font-sans: ui-rounded, system-ui, sans-serif;
  --font-heading: var(--font-sans);
  --radius: 0.7rem;

  /* These three match the figures on the canvas. */
  --her: #ff9838;
  --best: #a8e6ff;
  --lamplighter: #ffd76a;

  --glass: rgb(27 22 60 / 0.92);
  --edge: rgb(255 255 255 / 0.16);
}

html, body { margin: 0; background: #100d26; color: #fff8ec; overscroll-behavior: none; }
main { position: fixed; inset: 0; overflow: hidden; outline: none; color: #fff8ec; }
canvas { position: absolute; inset: 0; width: 100%; height: 100%; max-width: none; }

/* If a thumb that slid were taken for a scroll, the page would hear no other finger. */
canvas, .hud, dialog::backdrop { touch-action: none; }

button:not(.ghost, .primary, .link, th *) { background: #352d66; border-color: transparent; color: #fff8ec; }
button:not(.ghost, .primary, .link, th *):hover { background: #453b82; }
button.primary { background: #ffd98c; border-color: transparent; color: #24163a; }
button.primary:hover { background: #ffe7b4; }
button.ghost { color: inherit; }
main .unsaved { color: var(--her); }

dialog { --background: #1b163c; --card: #1b163c; border: 1px solid var(--edge); background: #1b163c; color: inherit; }
dialog::backdrop { background: rgb(16 13 38 / 0.45); backdrop-filter: none; }
