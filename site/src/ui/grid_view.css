.state-grid { display: flex; flex-direction: column; height: 100%; min-height: 0; }
.tools { display: flex; align-items: center; gap: 0.5rem; padding: 0.5rem 0.75rem; }

.state-grid :global(.cells) { flex: 1; min-height: 0; }
.state-grid :global(.cells table) { min-width: 48rem; }
.state-grid :global(.cells :is(th, td)) { padding-inline: 5px; }
.state-grid :global(.cells :is(th, td):first-child) { padding-inline-start: 0.9rem; }
.state-grid :global(.cells :is(th, td):last-child) { padding-inline-end: 0.6rem; }

.part { display: grid; line-height: 1.3; }
.part b, .part small, .formula { overflow: hidden; text-overflow: ellipsis; }
.part b { font-weight: 600; }
.part small { color: var(--muted-foreground); font-size: 0.72rem; }

.cell { height: 3.6rem; padding-top: 5px; }
.caption { display: flex; align-items: center; gap: 0.3rem; margin-top: 2px; padding-inline: 2px; color: var(--muted-foreground); font-size: 0.7rem; line-height: 1.3; }
.caption > :not(.formula) { display: flex; flex: none; }
.caption :global(svg) { width: 0.7rem; height: 0.7rem; color: var(--foreground); }
.mark { padding-inline: 0.3rem; border-radius: 4px; font-weight: 600; }
.mark.warning { background: var(--warning-soft); }
.mark.danger { background: var(--destructive-soft); }
.unused { display: block; height: 2.1rem; border: 1px dashed var(--border); border-radius: 6px; }
