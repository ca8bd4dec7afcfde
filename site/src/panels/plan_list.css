.plans { border-radius: 6px; }
ol { display: grid; grid-template-columns: repeat(auto-fill, minmax(min(15.5rem, 100%), 1fr)); gap: 0.3rem; margin: 0; padding: 0; list-style: none; }

/* This is as tall as a row of plans, so that giving the first doesn't move the planner. */
.no-plans { display: grid; align-items: center; min-height: 2.25rem; margin: 0; color: var(--muted-foreground); font-size: 0.8rem; }

.plan { display: grid; grid-template-columns: minmax(0, 1fr) auto; align-items: center; margin: 0; border-radius: 6px; background: var(--well); }
.plan:has([aria-current=true]) { box-shadow: inset 0 0 0 1px var(--color); }
.plan .icon { width: 2.25rem; height: 2.25rem; min-height: 0; }

.choose { display: block; min-height: 2.25rem; padding: 0.15rem 0 0.15rem 0.55rem; border-radius: 6px; font-size: 0.8rem; line-height: 1.15; text-align: left; }
.choose b { display: block; }
.choose small { color: var(--muted-foreground); font-size: 0.7rem; line-height: 1; white-space: nowrap; }
.choose .tuned { color: var(--color); font-weight: 600; }
.choose .waits { padding-inline: 0.2rem; border-radius: 4px; background: var(--sign); color: var(--night); }
