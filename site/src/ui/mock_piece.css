.piece { --now: var(--idle); transition: background-color 80ms, color 80ms; }
.piece:is(:global(.control):hover, :global(.control):hover *) { --now: var(--hover); }
.piece:is(:global(.control):active, :global(.control):active *) { --now: var(--pressed); }
.fill { background-color: var(--now); }
.ink:not(.absent) { color: var(--now); }

/* The grid's cursor stands in for the pointer, while the grid has the focus. */
:global(main:has(.cells:focus-within)) {
  & .piece[data-cursor] { outline: auto; outline-offset: -1px; }

  & :global(.control):is([data-cursor="hover"], :has([data-cursor="hover"])) {
    &, & .piece { --now: var(--hover); }
  }

  & :global(.control):is([data-cursor="pressed"], :has([data-cursor="pressed"])) {
    &, & .piece { --now: var(--pressed); }
  }
}
