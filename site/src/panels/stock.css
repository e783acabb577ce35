.stock { display: grid; grid-template-columns: minmax(0, 1fr); gap: 1rem; align-items: start }
.cart-actions { display: flex; justify-content: end }
.stock :global(td:has(> .cart-actions)) { margin-inline-start: auto }

/* Repair and Repaired have one width, so a second tap on Repaired can't land on Retire. */
.repair { min-width: 4.75rem }

@media (min-width: 78rem) {
  .stock { grid-template-columns: 22rem minmax(0, 1fr) }
}
