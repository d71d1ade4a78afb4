.problems { display: grid; grid-template-columns: minmax(0, 1fr); gap: 1.3rem; }

ul {
  display: grid;
  gap: 0.6rem;
  margin: 0;
  padding: 0;
  list-style: none;
  outline: none;
}

li {
  display: flex;
  flex-wrap: wrap;
  align-items: center;
  gap: 0.1rem 0.4rem;
  margin: 0;
}

small { color: var(--muted-foreground); }

.failure, .twins { display: grid; grid-template-columns: minmax(0, 1fr) auto; }
.twins { grid-template-columns: repeat(2, minmax(0, 1fr)); }
li :global(.cell-link) { justify-self: start; }
.loop { padding: 0.5rem; border-radius: 8px; background: var(--destructive-soft); }
.unmeasured small { width: 100%; padding-inline-start: 0.4rem; }
