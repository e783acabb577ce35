.stock { display: grid; grid-template-columns: minmax(0, 1fr); gap: 1rem; align-items: start }
.cart-actions { display: flex; justify-content: end }

@media (min-width: 64rem) {
  .stock { grid-template-columns: 22rem minmax(0, 1fr) }
}
