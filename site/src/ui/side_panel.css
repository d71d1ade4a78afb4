.side-panel {
  display: flex;
  flex-direction: column;
  height: 100%;
  min-height: 0;
}

.side-panel > :global([role="tablist"]) { flex: none; margin: 0; padding-inline: 1rem; }

.contents {
  flex: 1;
  margin: 0;
  padding: 0.9rem 1rem 1.5rem;
  overflow-y: auto;
}

.contents :global(h3) {
  margin: 0 0 0.3rem;
  color: var(--muted-foreground);
  font-size: 0.72rem;
  letter-spacing: 0.06em;
  text-transform: uppercase;
}
