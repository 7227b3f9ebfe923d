.months {
  display: grid;
  grid-template-columns: repeat(auto-fill, minmax(min(15.5rem, 100%), 1fr));
  gap: 1.4rem 1.9rem;
}
.month { break-inside: avoid; }
h3 {
  margin: 0 0 0.35rem;
  padding-bottom: 0.3rem;
  font-size: 0.95rem;
  border-bottom: 1px solid var(--border);
}

.days { display: grid; grid-template-columns: repeat(7, minmax(0, 1fr)); row-gap: 2px; }
.weekday { font-size: 0.7rem; text-align: center; color: var(--muted-foreground); }

.notes {
  display: grid;
  align-content: start;
  min-height: 2.6rem;
  gap: 0.15rem;
  margin: 0.5rem 0 0;
  padding: 0;
  font-size: 0.82rem;
  list-style: none;
}
.notes li { margin: 0; }
.notes b {
  display: inline-block;
  width: 1.5rem;
  margin-right: 0.15rem;
  font-size: 0.72rem;
  text-align: center;
  color: var(--panel);
  background: var(--fare);
  border: 1px solid var(--fare);
  border-radius: 5px;
  print-color-adjust: exact;
}
.notes .hand-in { --fare: var(--foreground); font-weight: 600; }
.notes .gap b { color: var(--foreground); background: none; border-style: dashed; }

.brush {
  display: flex;
  flex-wrap: wrap;
  align-items: center;
  gap: 0.3rem 0.6rem;
  font-size: 0.85rem;
  color: var(--muted-foreground);
}

@media print {
  .months { grid-template-columns: repeat(3, 1fr); gap: 0.8rem 1.2rem; }
}
