@import "stet/look";

/* The yellow of an airport's signs. */
@palette { color: #ffcf3f; gray: cool }

:root {
  --sign: #ffcf3f;
  --night: #0e1022;
  --panel: #171a33;
  --well: #101226;
  --line: #2b3054;
  --font-board: ui-monospace, "SF Mono", Menlo, Consolas, "DejaVu Sans Mono", monospace;
  --radius: 8px;
  background: var(--night);
}

/* Each person has one color, wherever they appear. */
.gran { --color: #f1ead8; --skin: #d9a27c; --hair: #c3c7da; }
.mia { --color: #ff8577; --skin: #f4c39f; --hair: #9a4526; }
.theo { --color: #4fd6cb; --skin: #b97b52; --hair: #3a2418; }
.juno { --color: #c3a0ff; --skin: #a5683f; --hair: #4a2a22; }
.pip { --color: #a9e35c; --skin: #f7d2b0; --hair: #e9a93c; }

body { background: var(--night); }

.page { max-width: 92rem; margin: 0 auto; padding: 0.9rem 1.25rem 2rem; background: none; }

.masthead { display: flex; flex-wrap: wrap; align-items: center; justify-content: space-between; gap: 0.5rem 1.5rem; margin-bottom: 0.8rem; }
.masthead hgroup { flex: 1 1 26rem; }
.masthead h1 { font-size: 1.45rem; letter-spacing: -0.01em; }
.masthead p { margin: 0; font-size: 0.875rem; }

main { display: grid; grid-template-columns: minmax(0, 1fr) 25rem; gap: 0.8rem; }

.panel { border: 1px solid var(--line); border-radius: 12px; background: var(--panel); }
.toolbar { --gap: 0.25rem; }
.show { overflow: hidden; }

@media (max-width: 62rem) {
  .page { padding-inline: 0.6rem; }
  main { grid-template-columns: minmax(0, 1fr); }
}
