.variant-bar {
  display: flex;
  align-items: center;
  gap: 0.35rem;
  padding: 0.3rem 0.9rem;
  border-bottom: 1px solid var(--border);
}

.variant-bar > button { flex: none; }
.segmented { flex: 0 1 auto; flex-wrap: wrap; min-width: 0; }
.variant { flex: 0 1 auto; gap: 0.45rem; min-width: 0; }
b { overflow: hidden; font-weight: 600; text-overflow: ellipsis; white-space: nowrap; }
small { flex: none; font-size: 0.9em; font-weight: 400; white-space: nowrap; }

/* Four don't fit side by side on a phone, so they go in two rows. */
@media (width < 52rem) {
  .variant-bar { gap: 0.1rem; }
  .segmented { display: grid; flex: 1; grid-template-columns: repeat(2, minmax(0, 1fr)); }
  .variant { flex-wrap: wrap; gap: 0 0.45rem; height: auto; padding: 0.4rem; }
  small { max-width: 100%; white-space: normal; }
  small span { white-space: nowrap; }
  .variant:only-child { grid-column: 1 / -1; }
  .add { padding-inline: 0.6rem; }
}
