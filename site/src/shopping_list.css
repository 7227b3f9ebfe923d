.shopping { gap: 0.5rem; --row-background: var(--panel); }
.name { display: inline-flex; align-items: center; gap: 0.5rem; font-weight: 500; }
.sum { text-align: right; font-size: 1rem; }
.sum b { margin-left: 0.5rem; font-variant-numeric: tabular-nums; }

@media (max-width: 40rem) {
  .shopping :global(tbody tr) {
    grid-template: "first fourth" "second third" / minmax(0, 1fr) fit-content(40%);
  }
  .shopping :global(td:is(:nth-child(2), :nth-child(3))) {
    font-size: 0.82rem;
    color: var(--muted-foreground);
  }
  .shopping :global(td:nth-child(3)) { text-align: right; }
}
