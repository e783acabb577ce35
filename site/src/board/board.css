.board {
  position: relative;
  container-type: inline-size;
  width: min(100%, max(100dvh - 5.25rem, 34rem));
  margin-inline: auto;
  user-select: none;
}

.dragging { cursor: grabbing }

/* A long ranking scrolls past the board. */
@media (min-width: 60rem) {
  .board { position: sticky; top: 0.5rem }
}
