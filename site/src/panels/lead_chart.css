.sides { display: grid; align-content: space-between; justify-items: end; padding-block: 0.4rem; color: var(--muted-foreground); font-size: 0.7rem; white-space: nowrap; }
.sides b { color: var(--foreground); font-weight: 400; }

.chart { position: relative; height: 7.5rem; background: var(--well); }
.chart svg { display: block; width: 100%; height: 100%; }
path, polyline { fill: none; stroke-linejoin: round; vector-effect: non-scaling-stroke; }
.bar-line { stroke: var(--line); }
.lead { stroke: var(--color); stroke-width: 1.5; }
.other { opacity: 0.5; }
.offered { stroke: var(--foreground); stroke-width: 2.5; stroke-dasharray: 6 4; }
.chosen { stroke-width: 3.5; }

/* These hide a line once it has passed half a lap, but not one that runs along there. */
.seam {
  position: absolute;
  inset-inline: 0;
  display: grid;
  place-content: center;
  height: calc(12.5% - 1px);
  margin: 0;
  border: 0 dashed var(--muted-foreground);
  background: var(--line);
  color: var(--foreground);
  font-size: 0.7rem;
  line-height: 1;
  white-space: nowrap;
}

.top { top: 0; border-bottom-width: 1px; }
.bottom { bottom: 0; border-top-width: 1px; }

.meeting {
  position: absolute;
  top: 50%;
  width: 15px;
  height: 15px;
  border: 3px solid var(--foreground);
  border-radius: 50%;
  background: var(--color);
  translate: -50% -50%;
}

.ending { grid-column: 2; margin: 0.3rem 0 0; color: var(--muted-foreground); font-size: 0.8rem; }

/* On a small laptop, this leaves room for the plans and the planner's button. */
@media (min-width: 70rem) and (max-height: 52rem) {
  .chart { height: 6rem; }
  .sides { padding-block: 0.2rem; }
  .ending { margin-top: 0.15rem; line-height: 1.2; }
}

@media (max-width: 34rem) {
  .long { display: none; }
}

/* A contrast theme leaves a line's color alone, though it changes what's behind it. */
@media (forced-colors: active) {
  .lead { stroke: CanvasText; }
  .bar-line { stroke: GrayText; }
  .offered { stroke: LinkText; }
}
