.entry {
  display: grid;
  grid-template-columns: 1fr 1.5fr 1fr auto;
  align-items: start;
  gap: 0.5rem 1rem;
  max-width: none;
}

/* The margin is a label's height, which lines the button up with the fields. */
.entry > button { margin-top: 1.65rem }
.entry > small, .entry > :global(.form-error) { grid-column: 1 / -1 }

@media (width < 40rem) {
  .entry { grid-template-columns: 1fr }
  .entry > button { margin-top: 0.25rem }
  .entry > small { display: none }
}

textarea { min-height: 10rem; max-height: 45vh }
