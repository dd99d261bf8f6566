.darkroom {
  position: absolute;
  inset: 0;
  display: grid;
  grid-template: minmax(0, 1fr) / minmax(0, 1fr) 17rem;
  gap: 2rem;
  padding: 2rem;
  background: radial-gradient(at 35% 0, #3d1216, #0c0710 75%);
  animation: appear 0.7s;
}

.print { container-type: size; min-height: 0; margin-bottom: 2.75rem; animation: develop 3.5s ease-out }

.print :global(.zoomable-frame) { border: 0; background: none }

/* The zoom buttons have a strip of their own under the frame, where they can't cover the caption. */
.print :global(.zoomable-buttons) { inset: calc(100% + 0.25rem) 0 auto auto }

/* The canvas's pixels follow its size, so its size can't follow its pixels. */
canvas { display: block; width: min(100cqw, 100cqh * var(--shape), var(--full-width)); aspect-ratio: var(--shape) }

.report { --gap: 1.25rem; align-self: center; max-height: 100%; padding: 0.25rem; overflow-y: auto }

h1 { font: 400 1.9rem/1.15 var(--font-heading) }
h1 small { display: block; font-size: 1rem; font-style: italic; color: var(--brass) }

ul { display: grid; gap: 0.35rem; margin: 0; padding: 0 }
li { display: flex; align-items: center; gap: 0.6rem; margin: 0 }
.missed { color: #8d86a3; text-decoration: line-through }

.verdict.new { font-size: 1.2rem; color: #ffe49a }

.keeping { font-size: 0.875rem; color: var(--faded) }

.choices { display: grid; gap: 0.5rem }

@keyframes appear { from { opacity: 0 } }

/* The picture comes up out of blank paper, under a red lamp. */
@keyframes develop {
  from { filter: contrast(0) sepia(1) hue-rotate(-45deg) saturate(3) }
  50% { filter: contrast(0.8) sepia(1) hue-rotate(-45deg) saturate(3) }
  to { filter: contrast(1) sepia(0) hue-rotate(0deg) saturate(1) }
}

@media (prefers-reduced-motion: reduce) {
  .darkroom, .print { animation: none }
}

@media (max-height: 34rem) {
  .darkroom { gap: 1rem; padding: 0.5rem 1rem }
  .report { --gap: 0.5rem }
  h1 { font-size: 1.4rem }
  .choices { grid-template-columns: 1fr 1fr }
}

@media (orientation: portrait) {
  .darkroom { grid-template: minmax(14rem, 1fr) auto / minmax(0, 1fr); gap: 1rem; padding: 1rem; overflow-y: auto }
  .report { --gap: 0.9rem; max-height: none; overflow: visible }
  .choices { grid-template-columns: 1fr 1fr }
}
