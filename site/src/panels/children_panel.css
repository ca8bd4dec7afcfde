.children { overflow: hidden; }

.kids { display: grid; grid-template-columns: repeat(4, minmax(0, 1fr)); gap: 0; margin: 0; padding: 0; border: 0; border-radius: 0; background: var(--well); box-shadow: none; }
.kids :global([role=tab]) { display: block; height: auto; min-width: 0; margin: 0; padding: 0; border: 0; border-radius: 0; box-shadow: none; outline-offset: -2px; }
.kids :global([role=tab][aria-selected=true]) { background: var(--panel); }

.kid { container-type: inline-size; display: grid; grid-template-columns: minmax(0, 1fr) auto; padding: 0.4rem 0.75rem 0.35rem; border-top: 3px solid transparent; line-height: 1.25; text-align: left; }
.kid b { color: var(--color); font-size: 1rem; }
.kids :global([aria-selected=true]) .kid { border-top-color: var(--color); }
.doing { grid-column: 1 / -1; overflow: hidden; color: var(--muted-foreground); font-size: 0.75rem; font-weight: 400; text-overflow: ellipsis; white-space: nowrap; }

.misfit { align-self: center; padding-inline: 0.2rem; border-radius: 4px; background: var(--sign); color: var(--night); font-size: 0.7rem; font-weight: 400; line-height: 0.9375rem; white-space: nowrap; }

/* In a narrow tab the sign takes the second line. A third would move the grid as it's drawn on. */
@container (max-width: 7.5rem) {
  .misfit { grid-column: 1 / -1; justify-self: start; }
  .misfit + .doing { display: none; }
}

.tools { display: grid; grid-template-columns: minmax(0, 1fr); gap: 0.55rem; margin: 0; padding: 0.55rem 0.9rem 0.9rem; }

.settings { display: flex; flex-wrap: wrap; align-items: center; gap: 0.4rem 1rem; font-size: 0.875rem; }
.settings p { margin: 0 auto 0 0; }
.settings b { color: var(--color); }

@media (min-width: 70rem) and (max-height: 52rem) {
  .tools { gap: 0.3rem; padding-top: 0.3rem; }
}

@media (max-width: 34rem) {
  .tools { padding-inline: 0.5rem; }
  .kid { padding-inline: 0.5rem; }
  .doing, .misfit { height: 1.875rem; white-space: normal; }
}
