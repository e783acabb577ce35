.job { display: grid; grid-template-columns: minmax(0, 1fr); gap: 1rem; align-items: start; max-width: 70rem; margin-inline: auto }

@media (min-width: 60rem) {
  .job { grid-template-columns: minmax(0, 1fr) 23rem }
}
