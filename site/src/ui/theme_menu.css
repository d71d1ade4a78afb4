.theme-button { min-width: 0; font-weight: 600; }

.name {
  max-width: 10rem;
  overflow: hidden;
  text-overflow: ellipsis;
  white-space: nowrap;
}

.buttons { display: flex; flex-wrap: wrap; gap: 0.4rem; }
.buttons > :global(button) { flex: 1; }
.buttons > span { width: 100%; font-weight: 500; }
