.chart {
  position: relative;
  height: 14rem;
  margin: 1.2rem 0.5rem 0 var(--axis-width);
  font-size: 0.72rem;
  color: var(--muted-foreground);
}
svg { position: absolute; inset: 0; width: 100%; height: 100%; overflow: hidden; }

.grid { position: absolute; inset-inline: 0; border-top: 1px solid var(--border); }
.grid span { position: absolute; right: calc(100% + 0.5rem); translate: 0 -50%; white-space: nowrap; }

polyline { fill: none; stroke-width: 2; stroke-linejoin: round; vector-effect: non-scaling-stroke; }
.singles-line { stroke: var(--singles-line); }
.renewal-line { stroke: var(--renewal-line); stroke-dasharray: 6 4; }
.plan-line { stroke: var(--plan-line); stroke-width: 3.5; }

.now { position: absolute; inset-block: 0; border-left: 1px dotted var(--foreground); }
.now span {
  position: absolute;
  bottom: 100%;
  translate: -50% 0;
  font-weight: 600;
  color: var(--foreground);
}
.chosen {
  position: absolute;
  width: 15px;
  height: 15px;
  translate: -50% -50%;
  background: var(--panel);
  border: 4px solid var(--plan-line);
  border-radius: 50%;
}
