.cell-link {
  gap: 0.4rem;
  min-height: 1.7rem;
  padding-inline: 0.4rem;
  font: 0.82rem var(--mono);
  color: var(--foreground);
}
