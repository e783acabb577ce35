.measure { display: flex; align-items: center; gap: 0.5rem; min-width: 10rem }
.measure b { min-width: 2.5ch }
.bar { display: flex; flex: 1; gap: 2px; height: 1rem }
.bar span { min-width: 2px; border-radius: 3px; background: var(--item) }
