dl { display: grid; grid-template-columns: repeat(4, minmax(0, 1fr)); gap: 0.5rem; margin: 0 }
dt { color: var(--muted-foreground) }
dd { margin: 0; font: 700 1.4rem / 1.25 var(--font-heading); font-variant-numeric: lining-nums }

@media (max-width: 40rem) {
  button { min-height: 2.75rem }
}
