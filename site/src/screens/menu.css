.menu {
  position: absolute; inset: 0; overflow: auto;
  display: flex; flex-direction: column; justify-content: space-between;
  text-align: center;
}

header {
  padding: clamp(0.4rem, 3.5vh, 3rem) 1rem 2.5rem;
  background: linear-gradient(rgb(16 13 38 / 0.85), rgb(16 13 38 / 0.55) 65%, transparent);
}
h1 {
  margin: 0;
  font-size: clamp(1.7rem, min(11vw, 9vh), 5rem); font-weight: 800; line-height: 1.1;
  text-wrap: balance;
}
h1 span { text-shadow: 0 0 0.5em currentColor; }
.red { color: #ff6074; }
.green { color: #4df098; }
.blue { color: #78a2ff; }
.gold { color: #ffd98c; }
header p { margin: 0.4em 0 0; font-size: clamp(0.85rem, 2.4vh, 1.25rem); text-wrap: balance; }
.lost {
  display: inline-block; padding: 0.2em 0.8em;
  border: 1px solid var(--her); border-radius: 1rem; background: var(--glass);
}

footer {
  display: grid; gap: clamp(0.1rem, 1.4vh, 1rem); justify-items: center;
  padding: 1.5rem 0.75rem clamp(0.2rem, 2.5vh, 2rem);
  background: linear-gradient(transparent, rgb(16 13 38 / 0.8) 40%);
}
.choices, nav { display: flex; flex-wrap: wrap; justify-content: center; }
.choices { gap: 0.75rem; }
.run { height: auto; min-height: 3rem; padding-inline: 2rem; border-radius: 1rem; font-size: 1.2rem; font-weight: 700; }

.picker {
  display: flex; align-items: center; gap: 0.6rem;
  padding: 0.35rem 0.4rem;
  border: 1px solid var(--edge); border-radius: 1rem; background: var(--glass);
}
.picker label { display: flex; align-items: center; gap: 0.35rem; color: var(--muted-foreground); }
.picker input { width: 5rem; padding-inline: 0.25rem; text-align: center; }
.plate { width: 10.5rem; text-align: start; }
.plate h2 { margin: 0; font-size: 1rem; white-space: nowrap; }
.best { margin: 0; font-size: 0.85rem; color: var(--best); }

@media (max-width: 480px) {
  footer { grid-template-columns: minmax(0, 1fr); }
  .choices, .run, .picker { width: 100%; }
  nav { display: grid; grid-template-columns: auto auto; justify-items: start; }
  nav button { padding-inline: 0.4rem; font-size: 0.8rem; }
  .picker { gap: 0.3rem; }
  .picker label { font-size: 0; gap: 0; }
  .picker input { width: 4.2rem; font-size: 1rem; }
  .plate { flex: 1; width: 0; }
  .plate h2 { white-space: normal; }
}

/* On a phone that's on its side, the choices have only the strip under the pavement. */
@media (max-height: 480px) and (min-width: 640px) {
  footer { display: flex; justify-content: center; align-items: center; padding-inline: 0; }
  .choices, nav { flex-wrap: nowrap; }
  .run { padding-inline: 0.8rem; font-size: 1rem; }
  .picker { gap: 0.2rem; padding: 0.2rem 0; }
  .picker label { font-size: 0; gap: 0; }
  .picker input { width: 4.2rem; font-size: 1rem; }
  .plate { width: 8.5rem; }
  .plate h2 { font-size: 0.85rem; white-space: normal; }
  .best { font-size: 0.75rem; }
  nav button { min-width: 0; padding-inline: 0.7rem; gap: 0; }
  nav span { font-size: 0; }
}
