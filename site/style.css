@import "stet/look";

/* The page's own colors are neutral, so that they don't tint the artist's judgment of hers. */
@palette { color: #3d6df2; gray: neutral; buttons: ink }

:root {
  --font-size: 14px;
  --mono: ui-monospace, "SF Mono", Menlo, Consolas, "DejaVu Sans Mono", monospace;
}

.app { display: flex; flex-direction: column; height: 100dvh; }

.app > main {
  display: grid;
  flex: 1;
  grid-template-columns: minmax(0, 1fr) 24rem;
  min-height: 0;
}

.app aside { border-inline-start: 1px solid var(--border); }

input.formula-field { font-family: var(--mono); font-size: 0.9rem; }
.completions { max-width: 22rem; white-space: normal; }
.completions [role="option"] { display: flex; align-items: center; gap: 0.5rem; }
.completions code { padding: 0; background: none; }

/* These may have a long name in them, or the way to a key in a file. */
[role="tooltip"], .toast { overflow-wrap: anywhere; }

/* Stet moves its messages into an open dialog, which can fill the window, so no corner is clear of
   its buttons. They're hidden there, and a dialog that has something to say has to draw it itself. */
dialog :is(.toasts, #notices) { display: none; }

/* On a narrow screen the side panel goes under the grid, and the page scrolls. */
@media (width < 52rem) {
  .app { height: auto; }
  .app > main { grid-template: 68dvh minmax(36rem, auto) / minmax(0, 1fr); }
  .app aside { border: 0; border-top: 1px solid var(--border); }
}
