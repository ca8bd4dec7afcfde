.phrase { display: grid; grid-template-columns: minmax(0, 1fr); grid-template-rows: auto auto 1fr; gap: 0.5rem; padding: 0.8rem 0.9rem 0.9rem; }
.under { display: flex; flex-wrap: wrap; align-items: center; gap: 0.4rem 0.75rem; }
.words { color: var(--sign); font: 600 1rem var(--font-board); }
.advice { flex: 1 1 16rem; margin: 0; font-size: 0.8rem; }
.advice:not(.warning) { color: var(--muted-foreground); }

.tune { min-height: 10.5rem; }

.column {
  container-type: size;
  display: grid;
  grid-template: repeat(7, minmax(0, 1fr)) / minmax(0, 1fr);
  border-right: 1px solid var(--panel);
  background: linear-gradient(transparent calc(50% - 0.5px), var(--line) 0 calc(50% + 0.5px), transparent 0) 0 0 / 100% calc(100% / 7);
  outline-offset: -2px;
}

.rest { background-image: none; cursor: default; }
.current { background-color: #ffffff10; }

/* A syllable shrinks only so far. After that it wraps, and its note grows round its line.
   It may break anywhere, which lets its lines be balanced so that no letter is left on one by itself. */
.note {
  display: grid;
  align-self: center;
  place-content: center;
  min-height: calc(100% - 2px);
  margin: 1px clamp(0px, (100cqi - var(--letters) * 1ch - 1px) / 2, 2px);
  padding: 2px 0;
  overflow: hidden;
  border-radius: 6px;
  background: var(--sign);
  color: var(--night);
  font: 700 clamp(0.7rem, 135cqi / max(var(--letters), 4), 0.85rem) / 1 var(--font-board);
  line-break: anywhere;
  text-align: center;
  text-wrap: balance;
}

.highest { align-self: start; }
.lowest { align-self: end; }

/* A column that's too narrow for five letters has them written down it. */
@container (max-width: 2.25rem) {
  .note { height: max-content; max-height: 300%; margin: 1px; font-size: 0.75rem; writing-mode: vertical-rl; }
}

@media (max-width: 34rem) {
  .tune { min-height: 14rem; }
}

@media (forced-colors: active) {
  .note { outline: 1px solid; outline-offset: -1px; }
  .current { forced-color-adjust: none; border-color: CanvasText; outline-color: CanvasText; background: color-mix(in srgb, Highlight 30%, Canvas); }
  .current .note { forced-color-adjust: auto; }
}
