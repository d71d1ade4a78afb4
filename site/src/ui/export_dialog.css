.export {
  --code-max-height: 42dvh;
  --gap: 0.8rem;
  width: min(40rem, 100vw - 2rem);
  max-width: none;
}

.export > * { margin: 0; }
.alert { flex: none; max-height: 6rem; overflow-y: auto; overflow-wrap: anywhere; }
.scope { flex: none; flex-wrap: nowrap; max-width: 100%; }
.scope :first-child { flex: 0 1 auto; min-width: 0; overflow: hidden; text-overflow: ellipsis; }
footer { display: flex; justify-content: end; gap: 0.5rem; }
