.sums { display: grid; grid-template-columns: repeat(6, auto); justify-content: space-between; align-items: baseline; gap: 0.35rem 0.4rem }
.sum { display: contents; color: var(--muted-foreground) }
.item { color: var(--item); font-weight: 600 }
.term { text-align: end }
b { color: var(--foreground); font-size: 1.05rem; font-variant-numeric: tabular-nums }

@media (max-width: 75rem) {
  small { display: block }
}
