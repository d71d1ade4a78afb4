/* Every length is in ems, and the type is sized so that the whole window fits the stage. */
.mock { display: flex; flex-direction: column; height: 100%; }

.stage {
  flex: 1;
  container-type: size;
  overflow: hidden;
  background: var(--muted);
  cursor: default;
  user-select: none;
  forced-color-adjust: none;
}

.desktop {
  display: grid;
  place-items: center;
  height: 100%;
  font-size: min(100cqw / 72, 100cqh / 18.5);
  line-height: 1;
  white-space: nowrap;
}

.stage :global(svg) { display: block; width: 1.1em; height: 1.1em; }

.frame {
  display: grid;
  grid-template-columns: 11.5em 1fr;
  width: 68em;
  height: 15.6em;
  overflow: hidden;
  border-radius: 0.8em;
  box-shadow: 0 0 0 1px rgb(128 128 128 / 35%), 0 0.6em 1.6em rgb(0 0 0 / 30%);
}

.sidebar {
  display: grid;
  align-content: start;
  gap: 0.25em;
  padding: 0.8em 0.6em;
}

.window { display: grid; grid-template-rows: 2.7em 1fr; }

.titlebar {
  display: flex;
  align-items: center;
  justify-content: space-between;
  padding-inline: 1em 0.6em;
  font-size: 1.1em;
  font-weight: 700;
}

.close { padding: 0.3em; border-radius: 50%; font-size: 0.85em; }

.body {
  display: grid;
  grid-template-columns: 17em 1fr 9.5em;
  gap: 1.6em;
  padding: 0.8em 1em 0.9em 0.7em;
}

.control { cursor: pointer; }

.item {
  display: flex;
  align-items: center;
  gap: 0.6em;
  height: 2.25em;
  padding-inline: 0.7em;
  border-radius: 0.45em;
}

.line {
  display: flex;
  align-items: center;
  justify-content: space-between;
  gap: 0.5em;
}

.count {
  margin-inline-start: auto;
  padding: 0.25em 0.55em;
  border-radius: 1em;
  font-size: 0.85em;
  font-weight: 700;
}

.files, .form { display: flex; flex-direction: column; }
.form { gap: 0.7em; }
.note { margin: auto 0.7em 0.3em; font-size: 0.92em; }
.underlined { text-decoration: underline; }

.edge {
  flex: 1;
  overflow: hidden;
  border: 1px solid;
  border-radius: 0.45em;
}

.field {
  display: flex;
  align-items: center;
  height: 2.1em;
  padding-inline: 0.7em;
}

.track {
  display: flex;
  width: 2.8em;
  padding: 0.2em;
  border-radius: 1em;
}

.track-selected { justify-content: end; }

.knob {
  width: 1.2em;
  height: 1.2em;
  border-radius: 50%;
  background: currentColor;
}

.actions { margin-top: auto; }

.push {
  display: grid;
  flex: 1;
  place-items: center;
  height: 2.3em;
  border-radius: 0.45em;
  font-weight: 600;
}

.popup {
  align-self: start;
  padding: 0.35em;
  border-radius: 0.6em;
  box-shadow: 0 0 0 1px rgb(128 128 128 / 30%), 0 0.4em 1em rgb(0 0 0 / 25%);
}

.undrawn {
  flex: none;
  margin: 0;
  padding: 0.2rem 0.9rem;
  overflow: hidden;
  background: var(--muted);
  color: var(--muted-foreground);
  font-size: 0.8rem;
  text-overflow: ellipsis;
  white-space: nowrap;
}
