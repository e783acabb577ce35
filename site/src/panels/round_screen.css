.round-screen { display: grid; grid-template-columns: minmax(0, 1fr); gap: 1rem; align-items: start; max-width: 70rem; margin-inline: auto }

.lines { display: grid; grid-template-columns: minmax(0, 1fr); gap: 0.5rem; margin: 0; padding: 0; list-style: none }
li { margin: 0 }

.line, .short { min-height: 3.25rem; padding: 0.5rem 0.75rem; border-radius: var(--radius); line-height: 1.35 }
.line { display: grid; grid-template-columns: minmax(0, 1fr) auto; align-items: center; gap: 0.5rem; width: 100%; border: 1px solid var(--border); text-align: start }
.line:hover { border-color: var(--ring) }
.short { background: var(--fill); color: var(--on-fill) }

b { display: block; font-size: 1.05rem; white-space: normal; overflow-wrap: anywhere }
small { color: var(--muted-foreground); font-size: 0.95rem }

@media (min-width: 60rem) {
  .round-screen { grid-template-columns: minmax(0, 1fr) 23rem }
}
