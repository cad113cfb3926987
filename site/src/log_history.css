.version { --gap: 0.5rem; padding-inline-start: 1rem; border-inline-start: 3px solid var(--primary) }
.replaced { border-color: var(--border); color: var(--muted-foreground) }
.wind { display: inline-flex; align-items: center; gap: 0.3rem; font-size: 1.1rem }
dl { display: grid; grid-template-columns: minmax(5rem, 10rem) 1fr; gap: 0.2rem 1rem; margin: 0 }
dt { color: var(--muted-foreground) }
dd { margin: 0; white-space: pre-wrap; overflow-wrap: anywhere }
