.jar {
  display: grid;
  grid-template-columns: 2.3em 3em;
  align-items: center;
  column-gap: 0.6em;
  border-radius: 0.3em;
  outline-offset: 0.25em;
  line-height: 1.1;
  white-space: nowrap;
}

.glass {
  position: relative;
  display: grid;
  grid-row: span 2;
  place-items: start center;
  height: 3em;
  margin-top: 0.75em;
  border: 2px solid #b6f0ffb0;
  border-top-color: var(--brass);
  border-radius: 0.2em 0.2em 0.45em 0.45em;
  background: #16384b60;
}

/* These are the brass rod and its knob. */
.glass::before, .glass::after { content: ""; position: absolute; background: var(--brass) }
.glass::before { bottom: 100%; width: 2px; height: 0.6em }
.glass::after { bottom: calc(100% + 0.35em); width: 0.5em; height: 0.5em; border-radius: 50% }

.glass div { position: absolute; inset-inline: 0; bottom: 0 }
.level { border-radius: 0 0 0.3em 0.3em; background: linear-gradient(#8fdcff, #4a63f0) }
.refill { background: #ffe49a }
.spill { background: repeating-linear-gradient(135deg, #ff6a5e 0 2px, transparent 2px 4px) }

span { align-self: end; font-weight: 700 }

.label {
  font-size: max(0.7em, 0.65rem);
  font-weight: 400;
  letter-spacing: 0.12em;
  text-transform: uppercase;
  color: var(--faded);
}

.gain { color: #ffe49a }
.loss { color: #ffb3ab }

strong { align-self: start; font-size: 1.7em; font-weight: 400; font-variant-numeric: lining-nums tabular-nums }

.low { outline: 2px dashed #ff8f86; color: #ffd2cd }
.low .label { font-weight: 700; color: inherit }
.low .level { background: #ff6a5e }
.low .glass { padding-top: 0.2em; animation: throb 0.5s infinite alternate }

@keyframes throb { to { transform: scale(1.12) } }

@media (prefers-reduced-motion: reduce) {
  .low .glass { animation: none }
}

@media (max-height: 40rem), (max-width: 56rem), (max-aspect-ratio: 7/5) {
  .jar { grid-template-columns: 1.8em 3em; column-gap: 0.4em; font-size: 0.8rem; outline-offset: 0 }
  .glass { height: 2.3em }
}

/* Forced colors drop gradients, and blank any background that isn't one of their own. */
@media (forced-colors: active) {
  .level, .low .level { background: Highlight }
  .refill, .glass::before, .glass::after { background: CanvasText }
}
