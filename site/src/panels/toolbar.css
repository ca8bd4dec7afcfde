.heading { margin: 0.3rem 0 0; padding: 0.45rem 0.5rem 0.2rem; border-top: 1px solid var(--line); color: var(--muted-foreground); font-size: 0.75rem; }
.earlier { display: grid; max-width: min(22rem, 80vw); padding-block: 0.15rem; line-height: 1.3; }
.details { color: var(--muted-foreground); font-size: 0.75rem; white-space: normal; }
.title { overflow: hidden; text-overflow: ellipsis; white-space: nowrap; }
