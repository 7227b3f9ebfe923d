.holding {
  display: grid;
  grid-template-columns: minmax(0, 1fr) auto;
  align-items: center;
  gap: 0.1rem 0.25rem;
  padding-left: 0.4rem;
  border-left: 4px solid var(--fare);
}
.holding > .plain {
  display: block;
  height: auto;
  padding: 0.25rem;
  text-align: start;
  white-space: normal;
  border-radius: var(--radius);
}
.holding > .plain:hover { background: var(--secondary); }
.holding small { display: block; color: var(--muted-foreground); }
.not-counted { grid-column: 1 / -1; padding-inline: 0.25rem; font-size: 0.82rem; }

.add { display: grid; grid-auto-flow: column; grid-auto-columns: 1fr; gap: 0.6rem; }
