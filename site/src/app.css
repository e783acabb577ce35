.app { max-width: 92rem; margin-inline: auto; padding: 0 1.5rem 1rem }

.top { display: flex; flex-wrap: wrap; align-items: center; gap: 0.5rem 2rem; padding-block: 0.75rem }

h1 { display: flex; align-items: center; gap: 0.6rem; font-size: 1.35rem; white-space: nowrap }
h1 img { width: 1.75rem }

.screen { margin: 0; padding: 0 }

/* It stays in sight, since a change may be made far down a long screen. */
.unsaved { position: sticky; top: 0; z-index: 20; display: flex; flex-wrap: wrap; align-items: center; gap: 0.5rem 1rem; margin-bottom: 1rem }
.unsaved p { flex: 1 1 12rem }

@media (max-width: 60rem) {
  .screens { order: 1; flex-basis: 100% }
}

@media (max-width: 40rem) {
  .app { padding-inline: 0.5rem }
  .top { column-gap: 0 }
  .screens { justify-content: space-between; column-gap: 0.5rem }
  .top :global(.toolbar) { gap: 0 }
  h1 { width: 6.4rem; gap: 0.35rem; font-size: 0.9rem; line-height: 1; white-space: normal }
}
