#plate {
  position: absolute;
  inset: 4.25rem 1rem auto auto;
  height: min(100% - 10rem, 40rem);
  border: 1px solid var(--rim);
  border-radius: 0.5rem;
  pointer-events: none;
}

/* In a narrower window, it would cover the tower. */
@media (max-aspect-ratio: 7/5) {
  #plate { display: none }
}
