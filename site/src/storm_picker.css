.storms { display: grid; gap: 0.5rem }

h2 { font: 400 1.3rem/1.2 var(--font-heading); color: var(--brass) }
h2 small { margin-left: 0.3rem; font-size: 0.9rem; color: var(--faded) }

.pair, form { display: grid; grid-template-columns: repeat(2, minmax(0, 1fr)); gap: 0.5rem }

form > :global(*) { width: 100% }
input { border-color: var(--rim); background: #07060fe0 }

#refusal { font-size: 0.95rem; color: #ffb3ab }

nav { display: grid; grid-template-columns: repeat(auto-fill, minmax(7rem, 1fr)); gap: 0.35rem }

.latest {
  display: grid;
  gap: 0;
  padding: 0.3rem 0.4rem;
  border: 1px solid var(--rim);
  border-radius: 0.5rem;
  background: var(--panel);
  line-height: 1.25;
  text-align: start;
}

.latest:hover, .latest:focus-visible { border-color: var(--brass); background: #261f38 }
.latest strong { font-size: 0.9rem; font-weight: 400 }
.latest small { font-size: 0.78rem; color: var(--faded) }
