.hub {
  position: absolute;
  inset: 33.2%;
  display: flex;
  flex-direction: column;
  align-items: center;
  justify-content: center;
  gap: 0.45em;
  padding: 0.8em;
  border-radius: 50%;
  background: var(--card);
  box-shadow: 0 0.2em 1.4em #0001;
  font-size: max(2.1cqw, 10px);
  line-height: 1.2;
  text-align: center;
}

h2 { font: 600 0.8em var(--font-sans); letter-spacing: 0.1em; text-transform: uppercase; color: var(--muted-foreground) }

button { margin-top: 0.3em }

strong {
  flex: none;
  overflow-wrap: anywhere;
  text-wrap: balance;
  font: 700 max(4cqw * var(--scale, 1), 9px) / 1.15 var(--font-heading);
}

@container (max-width: 30rem) {
  .hub { gap: 0.2em; padding: 0.3em }
  strong { max-width: 90%; line-height: 1.05 }
  button { min-height: 0; height: 2.6em }

  /* A warning needs the heading's room. */
  .hub:has(.warning) h2 { display: none }
}
