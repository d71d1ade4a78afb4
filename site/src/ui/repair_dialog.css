.repairs {
  display: grid;
  grid-template: auto minmax(0, 1fr) auto / 20rem minmax(0, 1fr);
  gap: 1rem 1.5rem;
  width: min(78rem, 100vw - 2rem);
  max-width: none;
  height: min(56rem, 100dvh - 2rem);
}

/* With no repair to preview, there's only a message. */
.repairs:not(:has(.primary)) {
  grid-template-columns: minmax(0, 1fr);
  width: min(32rem, 100vw - 2rem);
  height: fit-content;
}

.repairs > * { margin: 0; }
h2, footer { grid-column: 1 / -1; }
h2 { outline: none; }

h3 {
  margin: 0.6rem 0 0;
  color: var(--muted-foreground);
  font-size: 0.72rem;
  letter-spacing: 0.06em;
  text-transform: uppercase;
}

footer {
  display: flex;
  flex-wrap: wrap;
  align-items: center;
  justify-content: end;
  gap: 0.5rem;
}

footer p { margin: 0 auto 0 0; color: var(--muted-foreground); }
footer .refused { color: var(--warning); }
footer .alert { width: 100%; color: var(--warning); }

.choices {
  display: grid;
  align-content: start;
  gap: 0.5rem;
  overflow-y: auto;
}

.choice {
  display: flex;
  align-items: start;
  gap: 0.6rem;
  padding: 0.7rem;
  border: 1px solid var(--border);
  border-radius: 8px;
  cursor: pointer;
}

.choice:has(:checked) { border-color: var(--ring); background: var(--selected); }
.choice > span { display: grid; gap: 0.25rem; min-width: 0; }
.choice input { flex: none; }
small { color: var(--muted-foreground); font-weight: 400; }

code {
  padding: 0;
  background: none;
  font: 0.8rem/1.5 var(--mono);
  overflow-wrap: anywhere;
}

.refusals {
  margin: 0;
  padding: 0;
  color: var(--muted-foreground);
  font-size: 0.9rem;
  list-style: none;
}

.refusals b { color: var(--foreground); font-weight: 500; }

.step {
  display: grid;
  gap: 0.25rem;
  padding: 0.7rem;
  border: 1px solid var(--border);
  border-radius: 8px;
}

.step label { display: flex; align-items: center; gap: 0.5rem; cursor: pointer; }
.step b { min-width: 0; overflow-wrap: anywhere; }
.left-out { border-style: dashed; }
.left-out code { color: var(--muted-foreground); text-decoration: line-through; }

/* Tab brings the whole change into view, clear of the count or the footer that lies over the list. */
.step input { flex: none; scroll-margin-bottom: 14rem; }

/* The count follows the ticks, so it stays in view however long the list is. */
.remaining { position: sticky; bottom: 0; }

@media (width < 52rem) {
  .repairs { display: flex; flex-direction: column; }
  .choices { overflow: visible; }
  .remaining { position: static; }
  .repairs:has(.primary) { padding: 1rem 1rem 0; }

  .repairs:has(.primary) footer {
    position: sticky;
    bottom: 0;
    padding-block: 0.7rem;
    background: inherit;
  }

  footer p { width: 100%; font-size: 0.85rem; }
}
