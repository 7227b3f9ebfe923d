.comparison { gap: 0.5rem; --row-background: var(--panel); }
.comparison :global(.line-cell) { width: 48%; }
.comparison :global(tr:has(.chosen)) { --row-background: var(--selected); }

.way b { font-weight: 500; }
.way.chosen b { font-weight: 700; color: var(--primary-text); }
.way small { display: block; white-space: normal; color: var(--muted-foreground); }
.way-extra { color: var(--muted-foreground); }
