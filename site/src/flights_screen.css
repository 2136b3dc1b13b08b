.to-seal {
  display: grid;
  grid-template-columns: repeat(auto-fill, minmax(min(100%, 19rem), 1fr));
  gap: 0.75rem;
  margin-bottom: 2rem;
  padding: 0;
  list-style: none;
}

.to-seal li { margin: 0 }
.to-seal a {
  display: flex;
  align-items: center;
  gap: 1rem;
  height: 100%;
  padding: 1rem;
  border-color: var(--primary);
  background: color-mix(in oklab, var(--primary) 8%, var(--card));
  color: inherit;
  text-decoration: none;
}

.to-seal a:hover { background: color-mix(in oklab, var(--primary) 15%, var(--card)) }
.to-seal span { display: grid; overflow-wrap: anywhere }
