@import "stet/look";

/* The page's own colors are neutral, so that they don't tint the artist's judgment of hers. */
@palette { color: #3d6df2; gray: neutral; buttons: ink }

:root {
  --font-size: 14px;
  --mono: ui-monospace, "SF Mono", Menlo, Consolas, "DejaVu Sans Mono", monospace;
}

.app { display: flex; flex-direction: column; height: 100dvh; }
.app > main { flex: 1; min-height: 0; }
