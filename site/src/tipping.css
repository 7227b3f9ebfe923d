.outlook {
  display: grid;
  grid-template-columns: minmax(0, 1fr);
  gap: 0.9rem;
  transition: opacity 0.2s;
}
.stale { opacity: 0.45; }
.margin { padding-top: 0.9rem; border-top: 1px solid var(--border); }

/* It keeps two lines free, so that on a wide screen the slider stays put when a day is found. */
.one-day {
  display: flex;
  flex-wrap: wrap;
  align-content: center;
  gap: 0 0.6rem;
  min-height: 4.9rem;
  padding: 0.75rem 0.9rem;
  font-weight: 500;
  background: var(--paper);
  border-radius: 10px;
}
.one-day :is(b, .held-pass) { flex-basis: 100%; }
.cost { color: var(--muted-foreground); }

.points { display: grid; grid-template-columns: repeat(auto-fit, minmax(13rem, 1fr)); gap: 0.7rem; }
.point {
  display: grid;
  align-content: start;
  justify-content: start;
  gap: 0;
  height: auto;
  text-align: start;
  white-space: normal;
  padding: 0.75rem 0.9rem;
  background: var(--paper);
  border-radius: 10px;
}
.point b, .one-day b { font-size: 1.3rem; line-height: 1.25; color: var(--primary-text); }
.point small { color: var(--muted-foreground); }
.point span { margin-top: 0.3rem; font-weight: 500; }
.point:is(button:hover, [aria-pressed="true"]) {
  background: var(--selected);
  box-shadow: inset 0 0 0 1.5px var(--primary-text);
}
