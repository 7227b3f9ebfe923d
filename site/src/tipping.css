.outlook {
  display: grid;
  grid-template-columns: minmax(0, 1fr);
  gap: 0.9rem;
  transition: opacity 0.2s;
}
.stale { opacity: 0.45; }
.margin { padding-top: 0.9rem; border-top: 1px solid var(--border); }

.points { display: grid; grid-template-columns: repeat(auto-fit, minmax(13rem, 1fr)); gap: 0.7rem; }
.point {
  display: grid;
  align-content: start;
  justify-content: start;
  gap: 0;
  height: auto;
  text-align: start;
  white-space: normal;
  padding: 0.75rem 0.9rem;
  background: var(--paper);
  border-radius: 10px;
}
.point b { font-size: 1.3rem; line-height: 1.25; color: var(--primary-text); }
.point small { color: var(--muted-foreground); }
.point span { margin-top: 0.3rem; font-weight: 500; }
.point:is(button:hover, [aria-pressed="true"]) {
  background: var(--selected);
  box-shadow: inset 0 0 0 1.5px var(--primary-text);
}
