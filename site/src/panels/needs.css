.columns { --gap: 1rem; align-items: stretch }
.recommendation p { font-size: 1.05rem }

.legs { display: flex; gap: 3px; overflow: hidden; border-radius: var(--radius) }
.leg { flex-basis: 0; padding: 0.4rem 0.7rem; background: var(--fill); color: var(--on-fill); white-space: nowrap }

.needed { padding: 0.15rem 0.75rem; border-radius: 1rem; background: var(--primary); color: var(--primary-foreground) }
