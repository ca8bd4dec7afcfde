.planner { display: grid; grid-template-columns: minmax(0, 1fr); gap: 0.55rem; padding-top: 0.65rem; border-top: 1px solid var(--line); }
.heading { display: flex; align-items: center; justify-content: space-between; gap: 0.75rem; }
.heading label { flex: none; }
h2 { margin: 0; font-size: 0.875rem; font-weight: 400; letter-spacing: 0; }
h2 b { color: var(--color); }

.choices { display: grid; grid-template-columns: 2.1fr 1fr 1.1fr 1.9fr; gap: 0.5rem; }
.choices label { min-width: 0; gap: 0.15rem; color: var(--muted-foreground); font-size: 0.75rem; white-space: nowrap; }
.choices select { width: 100%; min-width: 0; color: var(--foreground); }

.answer { display: grid; justify-items: start; align-content: start; gap: 0.55rem; min-height: 6.4rem; }
.answer p { margin: 0; font-size: 0.875rem; }
.refusal { color: var(--sign); }

.steps { display: flex; flex-wrap: wrap; gap: 0.3rem; width: 100%; margin: 0; padding: 0; list-style: none; }
.steps li { display: grid; flex: 1 1 auto; margin: 0; padding: 0.3rem 0.55rem; border-radius: 6px; background: var(--well); font-size: 0.8rem; line-height: 1.3; }
.steps small { color: var(--muted-foreground); font-size: 0.7rem; }
.steps .harmony { box-shadow: inset 3px 0 var(--color); }

.decision { display: flex; flex-wrap: wrap; align-items: start; gap: 0.3rem 0.7rem; width: 100%; }
.decision p { flex: 1 1 16rem; align-self: center; color: var(--muted-foreground); font-size: 0.75rem; line-height: 1.25; }
.replaces { color: var(--sign); }

.adopt:enabled { border-color: var(--color); background: var(--color); color: var(--night); font-weight: 600; }
.adopt:enabled:hover { filter: brightness(1.1); }
.adopt:disabled { border-color: transparent; background: none; color: var(--color); opacity: 1; }

/* On a small laptop, a second row of steps would push the button out of the window. */
@media (min-width: 70rem) and (max-height: 52rem) {
  .planner, .answer { gap: 0.3rem; }
  .planner { padding-top: 0.3rem; }
  .steps { flex-wrap: nowrap; }
  .steps li { padding-block: 0.2rem; line-height: 1.15; }

  /* Only a way back in tune has this many steps, and the grid says how each of its speeds sounds. */
  .steps:has(li:nth-child(6)) { gap: 0.2rem; }
  .steps:has(li:nth-child(6)) li { flex-basis: 0; align-content: start; padding-inline: 0.3rem 0; font-size: 0.75rem; }
  .steps:has(li:nth-child(6)) small { font-size: 0.65rem; }
  .steps:has(li:nth-child(6)) small:last-child { display: none; }
}

@media (max-width: 34rem) {
  .choices { grid-template-columns: 1fr 1fr; }
}

@media (forced-colors: active) {
  .steps .harmony { border-left: 3px solid; }
}
