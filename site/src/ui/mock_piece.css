.piece { --now: var(--idle); transition: background-color 80ms, color 80ms; }
.piece:is(:global(.control):hover, :global(.control):hover *) { --now: var(--hover); }
.piece:is(:global(.control):active, :global(.control):active *) { --now: var(--pressed); }
.fill { background-color: var(--now); }
.ink:not(.absent) { color: var(--now); }
