.explorer {
  --axis-width: 4.2rem;
  --plan-line: var(--primary-text);
  --renewal-line: light-dark(#7048c6, #b69cf7);
  --singles-line: light-dark(#c2386b, #f58ab0);
  display: grid;
  grid-template-columns: minmax(0, 1fr);
}

/* The slider's thumb lines up with the dot on the chart. */
input { width: auto; margin: 0.6rem 0 0 calc(var(--axis-width) - 0.5rem); }
.ends {
  display: flex;
  justify-content: space-between;
  margin-left: var(--axis-width);
  font-size: 0.75rem;
  color: var(--muted-foreground);
}

.readout {
  display: flex;
  flex-wrap: wrap;
  align-items: center;
  justify-content: space-between;
  gap: 0.7rem 1rem;
  margin-top: 0.8rem;
}
.readout > div { flex: 1 1 24rem; }
.costs { margin-top: 0.25rem; }
.costs b { color: var(--foreground); font-variant-numeric: tabular-nums; }

.key { width: 1.1rem; }
.key.plan { border-top: 4px solid var(--plan-line); }
.key.renewal { border-top: 2px dashed var(--renewal-line); }
.key.singles { border-top: 2px solid var(--singles-line); }
