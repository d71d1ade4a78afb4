.state-grid {
  display: flex;
  flex-direction: column;
  height: 100%;
  min-height: 0;
}

.tools {
  display: flex;
  align-items: center;
  gap: 0.5rem;
  padding: 0.5rem 0.75rem;
}

.state-grid :global(.cells) {
  flex: 1;
  min-height: 0;
  margin: 0;
  padding: 0;
}

.state-grid :global(.cells table) { min-width: 48rem; }
.state-grid :global(.cells :is(th, td)) { padding-inline: 5px; }
.state-grid :global(.cells :is(th, td):first-child) { padding-inline-start: 0.9rem; }
.state-grid :global(.cells :is(th, td):last-child) { padding-inline-end: 0.6rem; }

.part { display: grid; line-height: 1.3; }
.part b, .part small, .formula { overflow: hidden; text-overflow: ellipsis; }
.part b { font-weight: 600; }
.part small { color: var(--muted-foreground); font-size: 0.72rem; }

/* A wide window has room for most names on one line, and the rest wrap. The table sets the
   column's usual width inline. */
@media (width >= 1440px) {
  .state-grid :global(.cells thead th:first-child) { width: 200px !important; }
  .part b { overflow-wrap: anywhere; white-space: normal; }
}

.cell { height: 3.6rem; padding-top: 5px; }

.caption {
  display: flex;
  align-items: center;
  gap: 0.3rem;
  margin-top: 2px;
  padding-inline: 2px;
  color: var(--muted-foreground);
  font-size: 0.7rem;
  line-height: 1.3;
}

.caption > :not(.formula) { display: flex; flex: none; }
.caption :global(svg) { width: 0.7rem; height: 0.7rem; color: var(--foreground); }
.mark { padding-inline: 0.3rem; border-radius: 4px; font-weight: 600; }
.mark.warning { background: var(--warning-soft); }
.mark.own { background: color-mix(in srgb, var(--ring) 25%, transparent); color: var(--foreground); }
.mark.danger { background: var(--destructive-soft); }

.unused {
  display: block;
  height: 2.1rem;
  border: 1px dashed var(--border);
  border-radius: 6px;
}

/* A formula is wider than its cell, so its editor lies over the cells beside it. */
.state-grid :global(td:has(.formula-field)) {
  position: relative;
  height: 3.6rem;
  overflow: visible;
}

.state-grid :global(td .formula-field) {
  position: absolute;
  z-index: 3;
  inset: 0 auto auto 0;
  width: min(19rem, 60vw);
  max-width: none;
  height: 100%;
  padding-inline: 0.6rem;
  background: var(--popover);
  box-shadow: 0 0 0 2px var(--ring), 0 6px 20px rgb(0 0 0 / 35%);
}
.state-grid :global(td:nth-last-child(-n + 2) .formula-field) { inset-inline: auto 0; }
.tools > .end { margin-inline-start: auto; }

.strip {
  display: flex;
  gap: 0.15rem;
  min-width: 0;
  overflow-x: auto;
}

.strip button {
  display: flex;
  flex: none;
  width: auto;
  padding: 3px;
  border-radius: 7px;
  font-size: 1.45rem;
}

.strip button:hover, .strip button[aria-pressed="true"] { box-shadow: inset 0 0 0 2px var(--ring); }

/* The inspector's cell stays marked while the focus is elsewhere. */
.state-grid :global(td):has(.current) {
  background: color-mix(in srgb, var(--ring) 22%, var(--background));
}

@media (width < 52rem) {
  .tools { flex-wrap: wrap; }
  .tools > :global(:first-child) { flex: 1; width: 0; }
  .strip { order: 1; width: 100%; }
}
