.briefing { max-width: 50rem; white-space: pre-line; overflow-wrap: anywhere }

.seats {
  display: grid;
  grid-template-columns: repeat(auto-fit, minmax(min(100%, 20rem), 1fr));
  gap: 0.75rem;
  padding: 0;
  list-style: none;
}

.seats li {
  display: flex;
  flex-wrap: wrap;
  align-content: start;
  align-items: center;
  justify-content: space-between;
  gap: 0.25rem 1rem;
  margin: 0;
  padding: 0.75rem 1rem;
  border-inline-start: 4px solid var(--seat);
}

.seats li > div { display: grid; overflow-wrap: anywhere }
.seats .offer { flex-basis: 100%; margin: 0; overflow-wrap: anywhere }

.species ul { display: flex; flex-wrap: wrap; gap: 0.375rem; padding: 0 }
.species li { margin: 0 }
.species form { margin-inline-start: auto; flex-wrap: nowrap }

.waiting { display: flex; align-items: center; gap: 0.75rem; max-width: none }
