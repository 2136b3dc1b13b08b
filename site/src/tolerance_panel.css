.chart { display: flex; gap: 2px; padding: 2px; overflow-x: auto }

.chart button {
  display: flex;
  flex: 1 0 3.75rem;
  flex-direction: column;
  align-items: center;
  gap: 0;
  padding: 0.5rem 0.25rem 0.25rem;
  border-radius: var(--radius);
  white-space: nowrap;
  font-variant-numeric: tabular-nums;
}

.chart button:hover { background: var(--muted) }
.chart button[aria-pressed=true] {
  background: color-mix(in oklab, var(--primary) 12%, transparent);
  box-shadow: inset 0 0 0 1.5px var(--primary);
}

.plot { display: flex; flex-direction: column; align-items: center; justify-content: end; height: calc(140px + 1.75rem); margin-bottom: 0.375rem }
.bar { flex: none; width: 1.75rem }
.seen { background: color-mix(in oklab, var(--muted-foreground) 55%, var(--background)) }
[aria-pressed=true] .seen { background: var(--both) }
.saved { min-height: 1.25rem; color: var(--primary-text); font-weight: 600 }

.trial {
  position: sticky;
  top: 4.25rem;
  z-index: 5;
  display: flex;
  flex-wrap: wrap;
  align-items: center;
  justify-content: space-between;
  gap: 0.5rem 1rem;
  background: color-mix(in oklab, var(--primary) 14%, var(--background));
}
