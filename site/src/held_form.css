.holding {
  display: grid;
  grid-template-columns: minmax(0, 1fr) auto;
  align-items: center;
  gap: 0.1rem 0.25rem;
  padding-left: 0.4rem;
  border-left: 4px solid var(--fare);
}
.holding > .row-button { display: block; }
.not-counted { grid-column: 1 / -1; padding-inline: 0.25rem; font-size: 0.82rem; }
