.spells {
  display: grid;
  grid-template-columns: minmax(0, 1fr);
  gap: 0.2rem;
  margin: 0;
  padding: 0;
  list-style: none;
}
.spell { display: flex; align-items: center; gap: 0.25rem; margin: 0; }
.spell > .row-button {
  flex: 1;
  display: flex;
  align-items: center;
  justify-content: start;
  gap: 0.6rem;
  min-width: 0;
  overflow-wrap: anywhere;
}

.kind {
  display: grid;
  place-items: center;
  flex: none;
  width: 2rem;
  aspect-ratio: 1;
  color: var(--primary-text);
  background: var(--selected);
  border-radius: var(--radius);
}
.kind.away { color: var(--foreground); background: var(--hatching), var(--secondary); }
