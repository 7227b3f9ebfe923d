@import "stet/look";

@palette { color: #0d6e52; gray: warm }

:root {
  --radius: 8px;
  --paper: light-dark(#f5f2ea, #161715);
  --panel: light-dark(#fffefb, #20221f);
  --corner: linear-gradient(45deg, transparent 50%, var(--foreground) 50%);
  --hatching: repeating-linear-gradient(135deg, transparent 0 4px, #8888883d 4px 5.5px);
}

html { scroll-padding-top: 5rem; }
body { background: var(--paper); }

.page { max-width: 84rem; margin-inline: auto; padding: 0 clamp(0.75rem, 2.5vw, 2rem) 3rem; }

/* On a phone the answer comes first, then the forms, and then the details. */
.layout, .summary, .inputs, .details {
  display: grid;
  grid-template-columns: minmax(0, 1fr);
  align-content: start;
  gap: 1.1rem;
}
.layout { padding: 0; }

@media screen and (min-width: 62rem) {
  .layout { grid-template: "inputs summary" auto "inputs details" 1fr / 21rem minmax(0, 1fr); }
  /* The forms scroll with the page until their end shows, and then stay beside the details. */
  .inputs {
    grid-area: inputs;
    position: sticky;
    bottom: 1rem;
    align-self: end;
    min-height: calc(100dvh - 5.5rem);
  }
  .summary { grid-area: summary; }
  .details { grid-area: details; }
}

.panel {
  display: grid;
  grid-template-columns: minmax(0, 1fr);
  gap: 0.9rem;
  padding: 1.15rem clamp(0.9rem, 1.5vw, 1.35rem);
  background: var(--panel);
  border: 1px solid var(--border);
  border-radius: 14px;
}
.panel h2 { display: flex; align-items: center; gap: 0.5rem; margin: 0; font-size: 1.05rem; }
.panel h2 svg { color: var(--primary-text); }
.panel > header {
  display: flex;
  flex-wrap: wrap;
  align-items: center;
  justify-content: space-between;
  gap: 0.5rem 1rem;
}
.panel p { margin: 0; }
.form { gap: 0.75rem; }
.pair { display: grid; grid-template-columns: minmax(0, 1.2fr) minmax(0, 1fr); gap: 0.6rem; }
.pair :is(input, select) { width: 100%; min-width: 0; }

/* A held ticket or a spell is a row whose button opens its dialog, above the buttons that add one. */
.row-button {
  height: auto;
  padding: 0.25rem;
  text-align: start;
  white-space: normal;
  border-radius: var(--radius);
}
.row-button:hover { background: var(--secondary); }
.row-button small { display: block; color: var(--muted-foreground); }
.add { display: grid; grid-auto-flow: column; grid-auto-columns: 1fr; gap: 0.6rem; }

/* A line could otherwise break between an amount's minus sign and its ¥. */
.total, .running-total, .way-total, .cost, .costs b, .shopping td:last-child { white-space: nowrap; }

[role="tooltip"] { max-width: min(26rem, 90vw); white-space: pre-line; }

/* Each kind of ticket has one color throughout the page, and gives it to whatever is inside. */
.single { --fare: light-dark(#c2386b, #f58ab0); }
.bundle { --fare: light-dark(#b06500, #f2b24c); }
.one_month { --fare: light-dark(#1470b8, #6dbaf7); }
.three_months { --fare: light-dark(#11814f, #58cf97); }
.six_months { --fare: light-dark(#7048c6, #b69cf7); }
.gap { --fare: var(--input); }

.legend {
  display: flex;
  flex-wrap: wrap;
  gap: 0.3rem 1rem;
  margin: 0;
  padding: 0;
  font-size: 0.82rem;
  color: var(--muted-foreground);
  list-style: none;
}
.legend li { display: flex; align-items: center; gap: 0.35rem; margin: 0; }
.swatch {
  flex: none;
  width: 0.8rem;
  height: 0.8rem;
  background: var(--fare);
  border-radius: 4px;
  print-color-adjust: exact;
}
.swatch.held { background: none; box-shadow: inset 0 0 0 2px var(--fare); }
.swatch.away { background: var(--hatching); border: 1px solid var(--input); }
.swatch.by-hand { background: var(--corner); width: 0.5rem; height: 0.5rem; border-radius: 0; }

/* On a phone a table's four cells are set out in a small grid, which each table names for itself. */
@media (max-width: 40rem) {
  .two-line-rows :is(table, tbody) { display: block; min-width: 0; }
  .two-line-rows thead { display: none; }
  .two-line-rows tbody tr {
    display: grid;
    column-gap: 0.75rem;
    padding: 0.55rem 0.6rem;
    background: var(--row-background);
    border-top: 1px solid var(--border);
  }
  .two-line-rows td {
    display: block;
    height: auto;
    padding: 0;
    overflow: visible;
    white-space: normal;
    border: 0;
    box-shadow: none;
  }
  .two-line-rows td:nth-child(1) { grid-area: first; }
  .two-line-rows td:nth-child(2) { grid-area: second; }
  .two-line-rows td:nth-child(3) { grid-area: third; }
  .two-line-rows td:nth-child(4) { grid-area: fourth; }
}

@media print {
  :root { --paper: #fff; --panel: #fff; }
  .inputs, .panel > header > div { display: none; }
  .layout, .summary, .details { display: block; }
  .layout .panel { display: block; margin-top: 1rem; padding: 0; border: 0; }
  .panel > * + * { margin-top: 0.6rem; }
}
