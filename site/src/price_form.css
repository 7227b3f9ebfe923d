.price {
  display: grid;
  grid-template-columns: 1fr 6.75rem;
  align-items: center;
  gap: 0.5rem;
  padding-left: 0.65rem;
  border-left: 4px solid var(--fare);
}
.price small { display: block; font-weight: 400; color: var(--muted-foreground); }
.price :global(input) { min-width: 0; text-align: right; font-variant-numeric: tabular-nums; }
.price > :global(*) { grid-column: auto; }
.smallest-saving { padding: 0.9rem 0 0; border-left: 0; border-top: 1px solid var(--border); }
