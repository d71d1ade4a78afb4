.export {
  --code-max-height: 42dvh;
  --gap: 0.8rem;
  width: min(40rem, 100vw - 2rem);
  max-width: none;
}

.export > * { margin: 0; }
.alert { max-height: 6rem; overflow-y: auto; }
footer { display: flex; justify-content: end; gap: 0.5rem; }
