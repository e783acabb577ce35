.ranking { margin: 0 -0.5rem; padding: 0; list-style: none }
li { margin: 0 }

.ward {
  display: grid;
  grid-template-columns: auto minmax(0, 1fr) 30%;
  align-items: center;
  gap: 0 0.75rem;
  width: 100%;
  padding: 0.3rem 0.5rem;
  border-radius: var(--radius);
  line-height: 1.35;
  text-align: start;
}

.ward:hover { background: var(--secondary) }

.rank {
  grid-row: span 2;
  display: grid;
  place-items: center;
  width: 1.9rem;
  height: 1.9rem;
  border-radius: 50%;
  background: var(--fill);
  color: var(--on-fill);
  font-weight: 700;
}

b { overflow-wrap: anywhere }
small { color: var(--muted-foreground) }
small span { color: var(--item); margin-inline-end: 0.3em }
.left { font-weight: 600; font-variant-numeric: tabular-nums; text-align: end }
.gauge { height: 6px; border-radius: 3px; background: var(--accent); overflow: hidden }
.gauge span { display: block; height: 100%; border-radius: 3px; background: var(--mark); transition: width 0.5s }
