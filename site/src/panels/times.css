.cover dd { font-size: 1.3rem }

.times { display: flex; flex-wrap: wrap; gap: 0.5rem; margin: 0; padding: 0; list-style: none }
.times li { display: flex; align-items: center; margin: 0; padding-inline-start: 0.9rem; border: 1px solid var(--border); border-radius: var(--radius) }

button { min-width: 2.75rem; min-height: 2.75rem }
