.figures dd:first-of-type { font-size: 2.25rem; line-height: 1.15 }
.headline dd:first-of-type { color: var(--primary-text) }
.rate dd:first-of-type { color: var(--seat) }
.too-few { display: grid; gap: 0.25rem }

.overlap { display: flex; gap: 3px; height: 2.25rem }
.overlap:empty { display: none }
.overlap > div { min-width: 4px; border-radius: 4px }
