.number { margin-inline-end: 0.5rem }
