.readouts, footer { position: absolute; pointer-events: none; user-select: none }

/* A snagged arc can glimmer right down to the window's bottom, so the hint goes at the top. */
.readouts {
  inset: 0 0 auto;

  /* The tower is 720 wide, and a wide window shows 770 of its height. */
  --beside-tower: calc(50vw - 50dvh * 720 / 770);
}

.hud {
  position: absolute;
  inset: 0.5rem auto auto 0.5rem;
  display: grid;
  gap: 0.8rem;
  width: min(var(--beside-tower) - 0.6rem, 12rem);
  padding: 0.9rem 1rem 1.1rem;
  border: 1px solid var(--rim);
  border-radius: 0.5rem;
  background: var(--panel);
}

h1 { font: italic 400 1rem/1.2 var(--font-heading); color: var(--brass) }

.tally { display: flex; flex-wrap: wrap; gap: 0.6rem 1.5rem; margin: 0 }
.tally div:first-child { flex-basis: 100% }
.tally div:first-child dd { font-size: 2.3rem; color: #ffe49a }

dt, .gauge span { font-size: 0.7rem; letter-spacing: 0.12em; text-transform: uppercase; color: var(--faded) }
dd { margin: 0; font-size: 1.3rem; line-height: 1.1; font-variant-numeric: lining-nums tabular-nums }

/* The whole scale is always there, and a shutter covers the part that the arc hasn't reached. */
[role="meter"] {
  display: flex;
  justify-content: end;
  height: 0.6rem;
  margin-top: 0.2rem;
  overflow: hidden;
  border-radius: 1rem;
  background: linear-gradient(90deg, #3dcfff, #6e6bff 40%, #ff3df2 72%, #ff4a3d);
}

[role="meter"] div { background: #221d33ee }

.straining [role="meter"] { box-shadow: 0 0 0 1px #ff8f86, 0 0 1rem #ff4a3d }

footer { inset: auto 1rem 1rem; display: flex; justify-content: space-between }

p.showing {
  width: fit-content;
  max-width: min(100% - 2 * min(var(--beside-tower), 13rem), 100% - 12rem);
  margin: 0.5rem auto 0;
  padding: 0.55rem 1rem;
  border: 1px solid var(--rim);
  border-radius: 0.5rem;
  background: var(--panel);
  font-size: 1.1rem;
  line-height: 1.3;
  text-align: center;
  text-wrap: balance;
}

.bellows {
  display: grid;
  flex: none;
  place-items: center;
  width: 3.25rem;
  height: 3.25rem;
  border: 1px solid var(--rim);
  border-radius: 50%;
  background: var(--panel);
  font: 1.4rem system-ui, sans-serif;
  color: var(--faded);
}

.blowing { border-color: #8fdcff; color: #fff; box-shadow: 0 0 1.2rem #3dcfff88 }

/* In a small window, everything shrinks. */
@media (max-height: 40rem), (max-width: 56rem) {
  .hud { gap: 0.4rem; padding: 0.4rem }
  h1 { font-size: 0.8rem }
  .hud .tally { gap: 0.25rem 1rem }
  .hud .tally div dd, .hud .tally div:first-child dd { font-size: 1.1rem }
  .hud dt, .gauge span { font-size: 0.65rem; letter-spacing: 0.06em }
  p.showing { padding: 0.25rem 0.6rem; font-size: 0.9rem }

  /* The jar and the floors take the place of the figures that matter less in a storm. */
  .storm .minor { display: none }
}

/* With no room beside the tower, the gauges make a bar across the top. */
@media (max-aspect-ratio: 7/5) {
  .hud {
    position: static;
    display: flex;
    flex-wrap: wrap;
    align-items: center;
    gap: 0.1rem 1.5rem;
    width: auto;
    min-height: 3.1rem;
    padding: 0.3rem 6.25rem 0.3rem 1rem;
    border-width: 0 0 1px;
    border-radius: 0;
  }

  .hud.storm { gap: 0.25rem 0.75rem }
  h1 { display: none }
  .hud .tally div:first-child { flex-basis: auto }
  .hud .tally div dd, .hud .tally div:first-child dd { font-size: 1.1rem }
  .gauge { display: flex; flex: 1 8rem; align-items: center; gap: 0.5rem }
  [role="meter"] { flex: 1; margin: 0 }
  p.showing { max-width: calc(100% - 1rem); margin-top: 0.25rem }
}

/* Forced colors drop gradients, so the scale is one color in a frame. */
@media (forced-colors: active) {
  [role="meter"] { border: 1px solid CanvasText; background: Highlight }
  [role="meter"] div { background: Canvas }
}

/* A touch screen's larger buttons would hide the end of that frame. */
@media (forced-colors: active) and (pointer: coarse) and (max-aspect-ratio: 7/5) {
  [role="meter"] { margin-right: 1rem }
}
