.title {
  position: absolute;
  inset: 0 auto 0 0;
  display: grid;
  align-content: safe center;
  gap: 1.5rem;
  width: min(100%, 36rem);
  padding: 1.5rem 8rem 1.5rem 3rem;
  overflow-y: auto;
  background: linear-gradient(90deg, #07060ff2 65%, transparent);
}

h1 {
  font: 400 3.3rem/1 var(--font-heading);
  color: #f3fbff;
  text-shadow: 0 0 0.15em #8fdcff, 0 0 0.7em #5b6bff;
}

h1 small { display: block; margin-bottom: 0.2em; font-size: 0.45em; font-style: italic; color: inherit }

p { margin-top: 1rem; font-size: 1.1rem; line-height: 1.4 }

.how { font-size: 0.95rem; color: var(--faded) }

nav { display: grid; gap: 0.5rem }

.tower {
  display: flex;
  align-items: center;
  gap: 0.75rem;
  padding: 0.6rem 0.9rem;
  border: 1px solid var(--rim);
  border-radius: 0.5rem;
  background: var(--panel);
  text-align: start;
  transition: border-color 0.15s, background 0.15s;
}

.tower:hover, .tower:focus-visible { border-color: var(--brass); background: #261f38 }

.numeral { width: 2rem; font-size: 1.4rem; text-align: center; color: var(--brass) }

.name { display: grid; flex: 1; line-height: 1.25 }
.name strong { font-size: 1.1rem; font-weight: 400 }
.name small { color: var(--faded) }

.seals { display: flex; gap: 0.25rem }

/* This leaves room for the storms. */
@media (max-height: 55rem), (orientation: portrait) {
  .title { gap: 1rem }
  nav { gap: 0.35rem }
  .tower { padding-block: 0.35rem }
}

@media (orientation: portrait) {
  .title {
    grid-template-rows: 1fr;
    width: 100%;
    padding: 1.25rem;
    background: linear-gradient(#07060ff2 12rem, transparent 15rem calc(100% - 30rem), #07060f calc(100% - 27rem));
  }

  h1 { font-size: 2.5rem }
  p { margin-top: 0.5rem; font-size: 1rem }
}
