.chart { display: grid; grid-template-columns: auto minmax(0, 1fr); gap: 0.5rem; margin: 0.5rem 0.75rem 0 0; color: var(--muted-foreground); font-size: 0.8rem }

svg { width: 100%; height: 12rem; overflow: visible }
rect { fill: var(--secondary) }
path, polyline { fill: none; vector-effect: non-scaling-stroke }
polyline { stroke: var(--item); stroke-width: 2; stroke-linejoin: round }
.grid { stroke: var(--border) }
.now { stroke: var(--input); stroke-dasharray: 3 3 }

/* Each label has no size along its axis, so that it's centered on its mark. */
.scale, .days { display: flex; justify-content: space-between }
.scale { flex-direction: column; line-height: 0; text-align: end }
.days { grid-column: 2 }
.days span { display: flex; justify-content: center; width: 0; white-space: nowrap }

figcaption { grid-column: 1 / -1 }
