.findings { display: grid; grid-template-columns: repeat(2, minmax(0, 1fr)); gap: 0.75rem }

.finding {
  display: flex;
  align-items: center;
  justify-content: space-between;
  padding: 0.7rem 0.6rem 0.7rem 1.25rem;
  border: 1px solid var(--border);
  border-radius: 14px;
  background: var(--card);
  text-align: start;
}

.finding:hover { border-color: var(--ring) }
small { color: var(--muted-foreground) }
b { display: block; font: 700 1.1rem / 1.3 var(--font-heading); overflow-wrap: anywhere }
