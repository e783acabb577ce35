.board-screen { display: grid; grid-template-columns: minmax(0, 1fr); gap: 1rem 1.5rem; align-items: start }
.panels { display: grid; grid-template-columns: minmax(0, 1fr); gap: 0.75rem }

@media (min-width: 60rem) {
  .board-screen { grid-template-columns: minmax(0, 1.65fr) minmax(23rem, 1fr) }
}
