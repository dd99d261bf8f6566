.hud, footer { position: absolute; pointer-events: none; user-select: none }

.hud {
  inset: 1rem auto auto 1rem;
  display: grid;
  gap: 0.8rem;
  width: 12rem;
  padding: 0.9rem 1rem 1.1rem;
  border: 1px solid var(--rim);
  border-radius: 0.5rem;
  background: var(--panel);
}

h1 { font: italic 400 1rem/1.2 var(--font-heading); color: var(--brass) }

.tally { display: flex; flex-wrap: wrap; gap: 0.6rem 1.5rem; margin: 0 }
.tally div:first-child { flex-basis: 100% }
.tally div:first-child dd { font-size: 2.3rem; color: #ffe49a }

dt, .gauge span { font-size: 0.7rem; letter-spacing: 0.12em; text-transform: uppercase; color: var(--faded) }
dd { margin: 0; font-size: 1.3rem; line-height: 1.1; font-variant-numeric: lining-nums tabular-nums }

/* The whole scale is always there, and a shutter covers the part that the arc hasn't reached. */
[role="meter"] {
  display: flex;
  justify-content: end;
  height: 0.6rem;
  margin-top: 0.2rem;
  overflow: hidden;
  border-radius: 1rem;
  background: linear-gradient(90deg, #3dcfff, #6e6bff 40%, #ff3df2 72%, #ff4a3d);
}

[role="meter"] div { background: #221d33ee }

.straining [role="meter"] { box-shadow: 0 0 0 1px #ff8f86, 0 0 1rem #ff4a3d }

footer { inset: auto 1rem 1rem; display: flex; align-items: end; justify-content: space-between; gap: 0.6rem }

p.showing {
  padding: 0.55rem 1rem;
  border: 1px solid var(--rim);
  border-radius: 0.5rem;
  background: var(--panel);
  font-size: 1.1rem;
  line-height: 1.3;
  text-align: center;
  text-wrap: balance;
}

.bellows {
  display: grid;
  flex: none;
  place-items: center;
  width: 3.25rem;
  height: 3.25rem;
  border: 1px solid var(--rim);
  border-radius: 50%;
  background: var(--panel);
  font: 1.4rem system-ui, sans-serif;
  color: var(--faded);
}

.blowing { border-color: #8fdcff; color: #fff; box-shadow: 0 0 1.2rem #3dcfff88 }

@media (orientation: portrait) {
  .hud { inset: 0 0 auto; gap: 0.1rem; width: auto; padding: 0.6rem 1rem 0.7rem; border-width: 0 0 1px; border-radius: 0 }
  h1 { display: none }
  .tally { column-gap: 1rem }
  .tally div:first-child { flex-basis: auto }
  .tally div:first-child dd { font-size: 1.3rem }
  p.showing { font-size: 0.95rem }
}

/* In a low window, a hint at the bottom would hide a shortcut that glimmers below the arc's feet. */
@media (orientation: landscape) and (max-height: 40rem), (orientation: landscape) and (max-width: 56rem) {
  p.showing { position: fixed; inset: 0.75rem 6.75rem auto 13.6rem; width: fit-content; margin: 0 auto; font-size: 0.95rem }
}
