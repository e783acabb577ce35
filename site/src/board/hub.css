.hub {
  position: absolute;
  inset: 33.2%;
  display: flex;
  flex-direction: column;
  align-items: center;
  justify-content: center;
  gap: 0.45em;
  padding: 0.8em;
  border-radius: 50%;
  background: var(--card);
  box-shadow: 0 0.2em 1.4em #0001;
  font-size: max(2.1cqw, 10px);
  line-height: 1.2;
  text-align: center;
}

h2 { font: 600 0.8em var(--font-sans); letter-spacing: 0.1em; text-transform: uppercase; color: var(--muted-foreground) }

button { margin-top: 0.3em }

strong {
  display: -webkit-box;
  -webkit-box-orient: vertical;
  -webkit-line-clamp: 2;
  flex: none;
  overflow: hidden;
  overflow-wrap: anywhere;
  font: 700 4cqw / 1.15 var(--font-heading);
}

@container (max-width: 30rem) {
  .hub { gap: 0.2em; padding: 0.3em }
  strong { -webkit-line-clamp: 1; max-width: 90% }
  button { min-height: 0; height: 2.6em }
}
