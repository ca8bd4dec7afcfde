@import "stet/look";

/* The yellow of an airport's signs. */
@palette { color: #ffcf3f; gray: cool }

:root {
  --sign: #ffcf3f;
  --night: #0e1022;
  --panel: #171a33;
  --well: #101226;
  --line: #2b3054;
  --font-board: ui-monospace, "SF Mono", Menlo, Consolas, "DejaVu Sans Mono", monospace;
  --radius: 8px;
  background: var(--night);
}

/* Each person has one color, wherever they appear. */
.gran { --color: #f1ead8; --skin: #d9a27c; --hair: #c3c7da; }
.mia { --color: #ff8577; --skin: #f4c39f; --hair: #9a4526; }
.theo { --color: #4fd6cb; --skin: #b97b52; --hair: #3a2418; }
.juno { --color: #c3a0ff; --skin: #a5683f; --hair: #4a2a22; }
.pip { --color: #a9e35c; --skin: #f7d2b0; --hair: #e9a93c; }

body { background: var(--night); }

/* The page is always dark, and its buttons and menus are the blue of the terminal at night. */
.dark { --secondary: #272c50; --accent: #272c50; --popover: #1f2344; }

.page { max-width: 92rem; margin: 0 auto; padding: 0.9rem 1.25rem 2rem; background: none; }

.masthead { display: flex; flex-wrap: wrap; align-items: center; justify-content: space-between; gap: 0.5rem 1.5rem; margin-bottom: 0.8rem; }
.masthead hgroup { flex: 1 1 26rem; }
.masthead h1 { font-size: 1.45rem; letter-spacing: -0.01em; }
.masthead p { margin: 0; font-size: 0.875rem; }

main {
  display: grid;
  grid-template: "show children" auto "phrase children" 1fr / minmax(0, 1.22fr) minmax(0, 1fr);
  gap: 0.8rem;
}

.phrase { grid-area: phrase; }
.children { grid-area: children; }

.panel { border: 1px solid var(--line); border-radius: 12px; background: var(--panel); }
.toolbar { --gap: 0.25rem; }
.show { grid-area: show; overflow: hidden; }

select, input:not([type]) { background-color: var(--well); }

label.inline { display: flex; align-items: center; gap: 0.4rem; font-size: 0.8rem; white-space: nowrap; }
label.inline select { width: auto; height: 1.9rem; min-height: 0; padding-block: 0; font-size: 0.8rem; }

/* The charts that run through a round share their columns, so that their beats line up. */
.timeline { display: grid; grid-template-columns: 7.9rem minmax(0, 1fr); column-gap: 0.4rem; }
.axis-title { color: var(--muted-foreground); font-size: 0.7rem; font-weight: 600; text-align: right; }
.cursor { position: absolute; inset-block: 0; width: 2px; margin-left: -1px; background: var(--sign); pointer-events: none; }

@media (max-width: 70rem) {
  .page { padding-inline: 0.6rem; }
  main { grid-template: "show" "phrase" "children" / minmax(0, 1fr); }
}

@media (max-width: 34rem) {
  .timeline { grid-template-columns: 2.4rem minmax(0, 1fr); }
  .axis-title { overflow: hidden; height: 0; }
}

@media (forced-colors: active) {
  .cursor { width: 4px; margin-left: -2px; background: Highlight; }
}
