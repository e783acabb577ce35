.route { display: grid; grid-template-columns: minmax(0, 1.3fr) auto minmax(0, 1fr); align-items: center; gap: 0.6rem }

.stop {
  padding: 0.45rem 0.7rem;
  border: 1px solid var(--fill);
  border-radius: var(--radius);
  background: var(--wash);
  font-weight: 600;
  overflow-wrap: anywhere;
}

.stop small { display: block; font-weight: 400 }
select { width: 100%; font-weight: 600 }
