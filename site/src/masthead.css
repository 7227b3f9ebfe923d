.masthead {
  position: sticky;
  top: 0;
  z-index: 5;
  display: flex;
  align-items: center;
  gap: clamp(0.5rem, 1.5vw, 0.85rem);
  margin-bottom: 0.35rem;
  padding-block: 0.7rem;
  background: var(--paper);
}
hgroup { flex: 1; display: block; }
h1 { margin: 0; font-size: clamp(0.9rem, 2.2vw, 1.35rem); line-height: 1.2; }
p { margin: 0; color: var(--muted-foreground); }

.logo {
  display: grid;
  place-items: center;
  flex: none;
  width: clamp(2.2rem, 6vw, 2.75rem);
  aspect-ratio: 1;
  color: #fff;
  background: #0d6e52;
  border-radius: 26%;
}
.logo :global(svg) { width: 56%; height: 56%; }

.running-total {
  display: grid;
  font-size: 1.05rem;
  font-weight: 700;
  line-height: 1.15;
  font-variant-numeric: tabular-nums;
  text-align: right;
  color: var(--foreground);
}
.running-total small { font-size: 0.72rem; font-weight: 400; color: var(--muted-foreground); }
.history { display: flex; }

@media print {
  .masthead { position: static; }
  .history { display: none; }
}
