.cell-link {
  gap: 0.4rem;
  max-width: 100%;
  min-height: 1.7rem;
  padding-inline: 0.4rem;
  font: 0.82rem var(--mono);
  color: var(--foreground);
  overflow-wrap: anywhere;
  text-align: start;
  white-space: normal;
}
