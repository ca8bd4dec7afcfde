.ruler { display: grid; grid-auto-columns: minmax(0, 1fr); grid-auto-flow: column; }

.ruler button {
  container-type: inline-size;
  min-width: 0;
  height: 1.4rem;
  min-height: 0;
  padding: 0;
  border-radius: 4px 4px 0 0;
  font: 600 0.7rem var(--font-board);
  text-align: center;
}

.ruler .offbeat { color: var(--muted-foreground); font-weight: 400; }
.ruler .current { background: var(--sign); color: var(--night); }

@container (max-width: 1.25rem) {
  .offbeat:not(.current) span { visibility: hidden; }
}

.scale { display: grid; grid-auto-rows: 1rem; color: var(--muted-foreground); font-size: 0.7rem; line-height: 1rem; }
.scale div { display: flex; justify-content: end; white-space: nowrap; }
.scale b { min-width: 2.3rem; font-weight: 600; text-align: right; }
.landmark { color: var(--foreground); }

.rows { position: absolute; inset: 0; display: grid; }
.rows div { border-bottom: 1px solid #ffffff09; }
.rows .walk, .rows .ride { background: #ffffff12; }
.rows .too-fast { background: repeating-linear-gradient(135deg, #ffffff17 0 2px, transparent 0 7px); }

.frame { position: absolute; inset-block: 0; border: 1px solid var(--color); border-radius: 6px; background: color-mix(in srgb, var(--color) 7%, transparent); }
.frame b { position: absolute; bottom: 0; left: 0; z-index: 1; padding-inline: 0.25rem; border-radius: 0 4px; background: var(--color); color: var(--night); font: 600 0.7rem / 0.8rem var(--font-board); pointer-events: none; }
.backward b { top: 0; bottom: auto; border-radius: 4px 0; }
.waiting { --color: var(--sign); border-style: dashed; background: none; }

.beat { position: relative; border-left: 1px solid #ffffff09; outline-offset: -2px; }
.beat:hover { background: #ffffff0c; }
.bar-line { border-left-color: var(--line); }
.bar, .tip { position: absolute; inset-inline: 2px; background: var(--color); }
.bar { opacity: 0.26; }
.tip { height: 8px; margin-top: -4px; border-radius: 4px; }
.offered { height: 10px; margin-top: -5px; border: 2px dashed var(--foreground); background: #ffffff47; }

/* On a small laptop, this leaves room for the planner's button. */
@media (min-width: 70rem) and (max-height: 52rem) {
  .scale { grid-auto-rows: 0.85rem; line-height: 0.85rem; }
}

@media (pointer: coarse) {
  .scale { grid-auto-rows: 1.4rem; line-height: 1.4rem; }
}

@media (max-width: 34rem) {
  .scale span { display: none; }
}

/* A contrast theme wipes out every background that isn't one of its own colors. */
@media (forced-colors: active) {
  .ruler .current { forced-color-adjust: none; border-color: Highlight; outline-color: CanvasText; background: Highlight; color: HighlightText; }
  .rows { forced-color-adjust: none; }
  .rows div { border-bottom-color: color-mix(in srgb, CanvasText 20%, transparent); }
  .rows .walk, .rows .ride { background: color-mix(in srgb, CanvasText 10%, transparent); }
  .rows .too-fast { background: repeating-linear-gradient(135deg, GrayText 0 1px, transparent 0 7px); }
  .frame { border-width: 2px; background: none; }
  .bar, .tip { background: CanvasText; }

  /* It's hollow, and goes round the routine's tip where they have the same speed. */
  .offered { inset-inline: 0; height: 16px; margin-top: -8px; border-color: LinkText; background: none; }
}
