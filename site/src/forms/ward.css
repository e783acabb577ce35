.details { width: min(42rem, 100vw - 1rem); max-width: none }
.state { padding: 0.15rem 0.7rem; border-radius: 1rem; background: var(--fill); color: var(--on-fill); font-weight: 600 }
