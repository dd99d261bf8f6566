@import "stet/look";

@palette { color: #e8b45a }

:root {
  --font-sans: "Iowan Old Style", "Palatino Linotype", Palatino, Georgia, serif;
  --font-heading: var(--font-sans);
  --font-size: 1rem;
  --brass: #e8b45a;
  --faded: #aaa2c0;
  --rim: #e8b45a38;
  --panel: #110e1ee0;
}

body { margin: 0; background: #07060f }

main { position: fixed; inset: 0; overflow: hidden; outline: none; color: #ece7f5 }

#stage { position: absolute; inset: 0; width: 100%; height: 100%; touch-action: none; user-select: none }

/* A hurried tap that rolls a little mustn't be taken for a scroll. */
.corner { position: absolute; inset: 0.75rem 1rem auto auto; display: flex; gap: 0.4rem; touch-action: none }

/* The menu's Mute leaves room for Pause, which is just as wide. */
dialog .corner {
  position: fixed;
  width: auto;
  margin: 0 0.4rem;
  padding: 0;
  overflow: visible;
  border: 0;
  background: none;
  box-shadow: none;
  color: inherit;
  translate: -100%;
}

/* Stet's notices are outside main, and have colors of their own. */
:where(main) button:not(.primary, .plain) { border: 1px solid var(--rim); background: var(--panel) }
:where(main) button:not(.primary, .plain):hover { border-color: var(--brass) }

dialog { width: 20rem; border: 1px solid var(--rim); background: #15111f }
dialog .stack { --gap: 0.6rem }
dialog .stack button { width: 100% }
