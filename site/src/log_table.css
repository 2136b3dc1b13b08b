.number { margin-inline-end: 0.5rem }

@media (width < 40rem) {
  .number { display: block; margin: 0 }
  .badge { padding-inline: 0.25rem; font-size: 0.7rem }
}
