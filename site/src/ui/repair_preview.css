.preview {
  display: grid;
  grid-auto-rows: max-content;
  gap: 0.7rem;
  margin: 0;
  overflow-y: auto;
}

.preview > * { margin: 0; }
.ownership { overflow-wrap: anywhere; }
h3 { margin: 0; font-size: 1rem; }
header { display: flex; align-items: center; justify-content: space-between; }
.scene { height: min(15rem, 24vw); overflow: hidden; border-radius: 8px; }

.affected {
  display: grid;
  grid-template-columns: repeat(auto-fill, minmax(min(17.5rem, 100%), 1fr));
  gap: 0.6rem 1.2rem;
  padding: 0;
  list-style: none;
}

.affected li {
  position: relative;
  display: grid;
  grid-template-columns: minmax(0, 1fr) auto minmax(0, 1fr);
  align-items: center;
  gap: 0.2rem;
  margin: 0;
}

.affected li > :global(svg) { width: 0.8rem; color: var(--muted-foreground); }
.name { grid-column: 1 / -1; font-size: 0.8rem; }

.effect {
  position: absolute;
  inset: 0 0 auto auto;
  font-size: 0.8rem;
  font-weight: 600;
}

@media (width < 52rem) {
  .preview { overflow: visible; }
}
