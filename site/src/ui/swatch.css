.checkered {
  background: repeating-conic-gradient(#ccc 0 25%, #fff 0 50%) 0 0 / 10px 10px padding-box;
}

.swatch {
  position: relative;
  display: block;
  height: 2.1rem;
  container-type: inline-size;
  overflow: hidden;
  font: 0.75rem/1 var(--mono);
}

/* A system's high-contrast mode may recolor the page, but not the artist's colors. */
.swatch, .dot { border-radius: 6px; forced-color-adjust: none; }

/* The edge is drawn on top, so that a swatch as dark as the page still has a shape. */
.swatch::after, .dot::after {
  content: "";
  position: absolute;
  inset: 0;
  border-radius: inherit;
  box-shadow: inset 0 0 0 1px rgb(128 128 128 / 30%);
}

.backdrop { display: flex; align-items: center; height: 100%; }

.paint {
  display: flex;
  flex: 1;
  align-items: center;
  gap: 0.3rem;
  min-width: 0;
  padding-inline: 0.5rem 0;
}

.role-palette, .role-surface { align-self: stretch; background: currentColor; }
.role-surface { margin: 4px; padding-inline: 0.3rem; border-radius: 4px; }
.bare .role-surface { margin: 0; padding-inline: 0.5rem; }
.role-large_text { font-weight: 700; }
.paint :global(svg) { flex: none; width: 0.9rem; height: 0.9rem; }

@container (width < 8.6rem) {
  .paint :global(svg) { display: none; }
}

.score { margin-inline: 0.2rem 0.3rem; padding: 0.2rem; font: 0.68rem/1 var(--font-sans); }

.score.failing {
  border-radius: 4px;
  background: #c81e3a;
  box-shadow: 0 0 0 1.5px #fff;
  color: #fff;
  font-weight: 700;
}

.colorless {
  display: grid;
  place-items: center;
  background: repeating-linear-gradient(135deg, var(--destructive-soft) 0 6px, transparent 0 12px);
  color: var(--destructive);
  font-family: var(--font-sans);
}

.dot {
  position: relative;
  display: inline-grid;
  flex: none;
  width: 1.1em;
  height: 1.1em;
  overflow: hidden;
  border-radius: 4px;
  vertical-align: -0.2em;
}
