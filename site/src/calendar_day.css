.day {
  position: relative;
  display: grid;
  justify-items: center;
  align-content: center;
  gap: 2px;
  min-width: 0;
  height: 2.35rem;
  padding: 0;
  font-size: 0.8rem;
  font-variant-numeric: tabular-nums;
  color: var(--muted-foreground);
  border-radius: 0;
  print-color-adjust: exact;
}
.day:hover { box-shadow: inset 0 0 0 1.5px var(--input); }
.day:focus-visible { outline-offset: -2px; }

/* The days of a pass join up into a band. */
.day:not(.gap) { background-color: color-mix(in srgb, var(--fare) 17%, transparent); }

/* A held pass is paler, and has a line along each side. */
.day.held {
  background-color: color-mix(in srgb, var(--fare) 7%, transparent);
  border-block: 1px solid color-mix(in srgb, var(--fare) 60%, transparent);
}
.pass-starts { border-start-start-radius: 12px; border-end-start-radius: 12px; }
.pass-ends { border-start-end-radius: 12px; border-end-end-radius: 12px; }
.away { background-image: var(--hatching); }
.travels { font-weight: 700; color: var(--foreground); }
.by-hand::after {
  content: "";
  position: absolute;
  top: 1px;
  right: 1px;
  width: 6px;
  height: 6px;
  background: var(--corner);
}

.date { width: 1.6rem; line-height: 1.25rem; text-align: center; }
.purchase { color: var(--panel); background: var(--fare); border-radius: 6px; }
.hand-in { color: var(--panel); background: var(--foreground); border-radius: 6px; }

.rides { display: flex; gap: 3px; height: 6px; }
.rides i { width: 6px; border-radius: 50%; background: var(--fare); }

/* A trip on a held ticket is a square. */
.rides .held { border-radius: 0; }

/* A single is a ring, so that color isn't all that tells it from a bundle's ride. */
.rides .single { background: none; box-shadow: inset 0 0 0 1.5px var(--fare); }
