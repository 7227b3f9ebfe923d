.spells {
  display: grid;
  grid-template-columns: minmax(0, 1fr);
  gap: 0.2rem;
  margin: 0;
  padding: 0;
  list-style: none;
}
.spell { display: flex; align-items: center; gap: 0.25rem; margin: 0; }
.spell > .plain {
  flex: 1;
  display: flex;
  align-items: center;
  justify-content: start;
  gap: 0.6rem;
  min-width: 0;
  height: auto;
  padding: 0.25rem;
  text-align: start;
  white-space: normal;
  overflow-wrap: anywhere;
  border-radius: var(--radius);
}
.spell > .plain:hover { background: var(--secondary); }
.spell small { display: block; color: var(--muted-foreground); }

.kind {
  display: grid;
  place-items: center;
  flex: none;
  width: 2rem;
  aspect-ratio: 1;
  color: var(--primary-text);
  background: var(--selected);
  border-radius: var(--radius);
}
.kind.away { color: var(--foreground); background: var(--hatching), var(--secondary); }

.add { display: grid; grid-template-columns: 1fr 1fr; gap: 0.6rem; }
