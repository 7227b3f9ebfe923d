.line, .scale { position: relative; width: 100%; print-color-adjust: exact; }
.line { display: flex; height: 14px; }

.stretch {
  flex-basis: 0;
  min-width: 0;
  background: var(--fare);
  border-radius: 7px;
  box-shadow: inset 0 0 0 1px var(--panel);
}
.stretch.held {
  background: color-mix(in srgb, var(--fare) 15%, transparent);
  box-shadow: inset 0 0 0 1px var(--panel), inset 0 0 0 3px var(--fare);
}
.stretch.gap {
  background: repeating-linear-gradient(90deg, var(--fare) 0 2px, transparent 2px 5px) center / 100% 2px no-repeat;
}

.stop { position: absolute; top: 50%; translate: 0 -50%; pointer-events: none; }
.stop.bundle {
  width: 9px;
  height: 9px;
  margin-left: -3px;
  background: var(--panel);
  border: 2.5px solid var(--fare);
  border-radius: 50%;
}
.stop.held { left: 0; border-radius: 0; }
.stop.hand-in { width: 3px; height: 20px; margin-left: -3px; background: var(--foreground); }
.stop.single { width: 1px; height: 10px; background: var(--fare); }

.scale {
  height: 1rem;
  margin-top: 3px;
  font-size: 0.66rem;
  line-height: 1rem;
  color: var(--muted-foreground);
}
.scale span {
  position: absolute;
  padding-left: 2px;
  white-space: nowrap;
  border-left: 1px solid var(--border);
}

/* Where a long period's months would run together, every other one is named. */
.scale { container-type: inline-size; }
@container (max-width: 19rem) {
  .scale:has(span:nth-child(7)) span:nth-child(even) { display: none; }
}
