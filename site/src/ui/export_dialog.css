.export {
  --code-max-height: 42dvh;
  --gap: 0.8rem;
  width: min(40rem, 100vw - 2rem);
  max-width: none;
  padding-bottom: 0;
  scroll-padding-bottom: 5rem;
}

.export > * { margin: 0; }
.export > footer { margin-top: -0.7rem; }
.alert { flex: none; max-height: 6rem; overflow-y: auto; overflow-wrap: anywhere; }
.scope { display: grid; flex: none; grid-template-columns: repeat(2, minmax(0, 1fr)); }
.scope span { min-width: 0; overflow: hidden; text-overflow: ellipsis; }

/* A warning for each variant would otherwise push the buttons out of the window. */
footer {
  position: sticky;
  bottom: 0;
  display: flex;
  justify-content: end;
  gap: 0.5rem;
  padding-block: 0.7rem 1.5rem;
  background: inherit;
}
