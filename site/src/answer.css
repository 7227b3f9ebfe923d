.alert { margin: 0; }

.ticket {
  --notch: 11px;
  display: grid;
  grid-template-columns: 1fr auto;
  color: #fff;
  background: linear-gradient(115deg, #0b5a45, #0d6e52 60%, #12805c);
  border-radius: 16px;
  overflow: hidden;
  print-color-adjust: exact;
}

.face { display: grid; gap: 0.5rem; align-content: center; padding: 1.35rem 1.9rem; }
.face > * { margin: 0; }
.basis {
  display: flex;
  flex-wrap: wrap;
  gap: 0 1.1rem;
  font-size: 0.78rem;
  font-weight: 600;
  letter-spacing: 0.09em;
  text-transform: uppercase;
  color: #b9efd6;
}
h2 { font-size: clamp(1.4rem, 2.5vw, 2rem); line-height: 1.15; color: inherit; text-wrap: balance; }
.held-pass { font-size: 1.15rem; font-weight: 700; color: #ffd98a; }
.plan-through { font-size: 0.92rem; color: #ffd98a; }
.caution { font-weight: 600; color: #ffd98a; }
.reason { font-size: 1.02rem; color: #e2f7ed; }
.next-change {
  justify-self: start;
  font-size: 0.92rem;
  color: #fff;
  text-decoration: underline dotted;
  text-underline-offset: 0.25em;
}
.next-change:focus-visible, .made-up button:focus-visible { outline-color: #fff; }

.made-up {
  display: flex;
  flex-wrap: wrap;
  align-items: center;
  gap: 0.3rem 0.75rem;
  padding-top: 0.2rem;
  font-weight: 600;
  color: #ffd98a;
}
.made-up button { color: #fff; background: #00000021; border: 1px solid #ffffff80; }
.made-up button:hover { background: #00000047; }

/* A rubber stamp, which takes no room, so that nothing moves when it goes. */
.example {
  position: absolute;
  top: 0.9rem;
  right: 0.9rem;
  padding: 0 0.5rem;
  font-size: 0.75rem;
  font-weight: 700;
  letter-spacing: 0.1em;
  text-transform: uppercase;
  color: #ffd98a;
  border: 2px solid;
  border-radius: 5px;
  rotate: 6deg;
}

.stub {
  position: relative;
  display: grid;
  place-content: center;
  justify-items: center;
  min-width: 13.5rem;
  padding: 1.25rem 1.75rem;
  color: #d3f3e4;
  background: #00000021;
  border-left: 2px dashed #ffffff59;
}

/* The two notches that are punched where the stub tears off. */
.stub::before, .stub::after {
  content: "";
  position: absolute;
  left: calc(-1px - var(--notch));
  width: calc(2 * var(--notch));
  aspect-ratio: 1;
  border-radius: 50%;
  background: var(--paper);
}
.stub::before { top: calc(-1 * var(--notch)); }
.stub::after { bottom: calc(-1 * var(--notch)); }

.total { font-size: 2.15rem; line-height: 1.2; font-variant-numeric: tabular-nums; color: #fff; }

@media (max-width: 40rem) {
  .ticket { grid-template-columns: 1fr; }
  .face { padding: 1.25rem; }
  .stub {
    display: flex;
    gap: 0.6rem;
    align-items: baseline;
    min-width: 0;
    padding: 0.8rem;
    border-left: 0;
    border-top: 2px dashed #ffffff59;
  }
  .stub::after {
    top: calc(-1 * var(--notch));
    bottom: auto;
    left: auto;
    right: calc(-1 * var(--notch));
  }
  .example { top: -0.85rem; right: 1.2rem; font-size: 0.65rem; background: #0d6e52; }
  .total { font-size: 1.7rem; }
}

@media print {
  .made-up button { display: none; }
}
