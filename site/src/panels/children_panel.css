.children { overflow: hidden; }

.kids { display: grid; grid-template-columns: repeat(4, minmax(0, 1fr)); gap: 0; margin: 0; padding: 0; border: 0; border-radius: 0; background: var(--well); box-shadow: none; }
.kids :global([role=tab]) { display: block; height: auto; min-width: 0; margin: 0; padding: 0; border: 0; border-radius: 0; box-shadow: none; outline-offset: -2px; }
.kids :global([role=tab][aria-selected=true]) { background: var(--panel); }

.kid { display: grid; padding: 0.4rem 0.75rem 0.35rem; border-top: 3px solid transparent; line-height: 1.25; text-align: left; }
.kid b { color: var(--color); font-size: 1rem; }
.kids :global([aria-selected=true]) .kid { border-top-color: var(--color); }
.doing { overflow: hidden; color: var(--muted-foreground); font-size: 0.75rem; font-weight: 400; text-overflow: ellipsis; white-space: nowrap; }

.tools { display: grid; grid-template-columns: minmax(0, 1fr); gap: 0.55rem; margin: 0; padding: 0.55rem 0.9rem 0.9rem; }

.settings { display: flex; flex-wrap: wrap; align-items: center; gap: 0.4rem 1rem; font-size: 0.875rem; }
.settings p { margin: 0 auto 0 0; }
.settings b { color: var(--color); }

@media (max-width: 34rem) {
  .tools { padding-inline: 0.5rem; }
  .kid { padding-inline: 0.5rem; }
  .doing { height: 2.5em; white-space: normal; }
}
