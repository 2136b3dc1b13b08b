.welcome {
  display: grid;
  grid-template-columns: repeat(auto-fit, minmax(min(100%, 19rem), 25rem));
  place-content: center;
  align-items: center;
  gap: 2rem 5rem;
  min-height: 100dvh;
  padding: 1.5rem;
  background:
    radial-gradient(120% 30% at 20% 108%, color-mix(in oklab, var(--primary) 30%, transparent) 70%, transparent 70.3%),
    radial-gradient(90% 26% at 90% 104%, color-mix(in oklab, var(--front) 24%, transparent) 70%, transparent 70.3%),
    linear-gradient(var(--background) 30%, color-mix(in oklab, var(--front) 12%, var(--background)));
}

.wordmark { display: flex; align-items: center; gap: 0.5rem; color: var(--primary-text); font-weight: 600 }
h1 { font-size: clamp(1.9rem, 5vw, 2.9rem); line-height: 1.1 }
ol { display: grid; gap: 0.5rem; padding-inline-start: 1.25rem; color: var(--muted-foreground); font-size: 1.05rem }
