.watches { display: flex; align-items: center; gap: 0.75rem; max-width: none; overflow-wrap: anywhere }
form { overflow-wrap: anywhere }
