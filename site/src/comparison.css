.comparison { gap: 0.5rem; --row-background: var(--panel); }
.comparison :global(.line-cell) { width: 48%; }
.comparison :global(tr:has(.chosen)) { --row-background: var(--selected); }

.way b { font-weight: 500; }
.way.chosen b { font-weight: 700; color: var(--primary-text); }
.way small { display: block; white-space: normal; color: var(--muted-foreground); }
.way-extra { color: var(--muted-foreground); }

@media (max-width: 40rem) {
  .comparison :global(.line-cell) { width: auto; }
  .comparison :global(tbody tr) {
    grid-template: "first third" "first fourth" "second second" / minmax(0, 1fr) auto;
  }
  .comparison :global(td:nth-child(2)) { padding-top: 0.35rem; }
}
