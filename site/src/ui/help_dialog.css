.help { width: min(46rem, 100vw - 2rem); max-width: none; }
header { display: flex; align-items: center; justify-content: space-between; }
h2 { margin: 0; }
h3 { margin: 1.2rem 0 0.5rem; font-size: 1rem; }
p { margin-block: 0.8rem; }

dl {
  display: grid;
  grid-template-columns: min(13rem, 45%) 1fr;
  gap: 0.4rem 1rem;
  margin: 0;
}

dt, dd { margin: 0; }
dd { color: var(--muted-foreground); }
code { color: var(--foreground); font-family: var(--mono); }
