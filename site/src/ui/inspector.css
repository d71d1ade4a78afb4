.inspector { display: grid; grid-template-columns: minmax(0, 1fr); gap: 0.8rem; }

header {
  display: flex;
  align-items: center;
  justify-content: space-between;
  gap: 0.5rem;
}

h2 {
  flex: 1;
  margin: 0;
  font-size: 1.15rem;
  overflow-wrap: anywhere;
}

h2 span { font-weight: 400; }
section { padding-top: 0.8rem; border-top: 1px solid var(--border); }

.held {
  display: flex;
  align-items: center;
  gap: 0.4rem;
  margin: 0;
  color: var(--muted-foreground);
  font-size: 0.9rem;
}

.large :global(.swatch) { height: 3.4rem; font-size: 1.25rem; }
.large :global(.score) { display: none; }
.large :global(.paint) { justify-content: center; }

.in-variants {
  display: grid;
  grid-template-columns: repeat(2, minmax(0, 1fr));
  gap: 0.4rem 0.6rem;
  margin: 0;
  padding: 0;
  list-style: none;
}

.in-variants li { margin: 0; color: var(--muted-foreground); }
.in-variants [aria-current="true"] { color: var(--foreground); font-weight: 600; }
.in-variants small { display: block; overflow: hidden; text-overflow: ellipsis; white-space: nowrap; }

.layers { margin: 0; padding: 0; list-style: none; }

.layers li {
  display: grid;
  grid-template-columns: 1fr auto 8rem;
  align-items: center;
  justify-items: start;
  gap: 0.4rem;
  margin: 0;
}

.opacity, .blend { color: var(--muted-foreground); font: 0.82rem var(--mono); }
.blend { display: flex; align-items: center; gap: 0.4rem; }
.layers, .relatives { margin-inline-start: -0.4rem; }
.relatives { display: flex; flex-wrap: wrap; }
