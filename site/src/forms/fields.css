.counts { display: grid; grid-template-columns: minmax(0, 1fr) repeat(2, min(5.5rem, 24%)); gap: 0.6rem; align-items: end }
.title { display: grid; align-content: center; min-height: 2.75rem; line-height: 1.3 }
small { color: var(--muted-foreground) }
label { color: var(--item) }
input { width: 100%; height: 2.75rem; font-size: 1.25rem; font-weight: 600; text-align: center }
input:user-invalid { border-color: var(--destructive) }
