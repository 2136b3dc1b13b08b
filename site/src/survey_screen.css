h1 { overflow-wrap: anywhere }
.headline dd:first-of-type { color: var(--primary-text) }
