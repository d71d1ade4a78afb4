.top-bar {
  display: flex;
  align-items: center;
  gap: 0.35rem;
  padding: 0.5rem 0.9rem;
  border-bottom: 1px solid var(--border);
}

h1 { margin: 0 0.6rem 0 0.3rem; font-size: 1.05rem; white-space: nowrap; }
.end { margin-inline-start: auto; }

.logo {
  display: grid;
  flex: none;
  grid-template: 10px 10px / 10px 10px;
  gap: 2px;
}

.logo i { border-radius: 3px; background: #6a5cf0; }
.logo i:nth-child(2) { background: #9d94ff; }
.logo i:nth-child(3) { background: #4a39b8; }
.logo i:nth-child(4) { background: #f5b84b; }

.summary { gap: 0.9rem; font-weight: 400; }

.health {
  display: flex;
  align-items: center;
  gap: 0.35rem;
  white-space: nowrap;
}

/* The title gives way first, and on a phone the summary has a row of its own. */
@media (width < 70rem) {
  h1 {
    position: absolute;
    width: 1px;
    overflow: hidden;
    clip-path: inset(50%);
  }
}

@media (width < 52rem) {
  .top-bar { flex-wrap: wrap; gap: 0.1rem; }
  .health { order: 1; justify-content: space-between; width: 100%; }
}
