.shopping { gap: 0.5rem; --row-background: var(--panel); }
.name { display: inline-flex; align-items: center; gap: 0.5rem; font-weight: 500; }
.sum { text-align: right; font-size: 1rem; }
.sum b { margin-left: 0.5rem; font-variant-numeric: tabular-nums; }
