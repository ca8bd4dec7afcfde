.heading { margin: 0.3rem 0 0; padding: 0.45rem 0.5rem 0.2rem; border-top: 1px solid var(--line); color: var(--muted-foreground); font-size: 0.75rem; }
.title { max-width: min(20rem, 70vw); overflow: hidden; text-overflow: ellipsis; white-space: nowrap; }
