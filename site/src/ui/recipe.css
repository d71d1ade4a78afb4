.recipe, .field { display: grid; gap: 0.5rem; }
.field { gap: 0.3rem; }
.field :global(input) { width: 100%; }

.dial {
  display: grid;
  grid-template-columns: 4.6rem 1fr 5rem;
  align-items: center;
  gap: 0.5rem;
  color: var(--muted-foreground);
}

.dial input { width: 100%; min-height: 0; }
.dial input[type="color"] { height: 1.8rem; }
output { color: var(--foreground); font: 0.82rem var(--mono); text-align: end; }

.derive { display: flex; gap: 0.35rem; }
.derive > :global(button) { flex: 1 1 auto; }
