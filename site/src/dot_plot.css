.plot { display: grid; grid-template-columns: 4.4rem minmax(0, 1fr) 2.6rem; gap: 0.3rem 0.5rem; align-items: center }
p { margin: 0 }
.side { display: grid; line-height: 1.25 }
.side b { font-weight: 600 }
.side-average { font-size: 1.05rem; text-align: end }
small { color: var(--muted-foreground) }
svg { border-radius: 8px; background: color-mix(in srgb, var(--muted) 60%, transparent) }
.tick { stroke: var(--border) }
.mean { stroke: var(--foreground); stroke-width: 2; stroke-linecap: round }
circle { fill: var(--tone); stroke: color-mix(in srgb, var(--tone) 55%, black); stroke-width: 1 }
.axis { display: flex; grid-column: 2; justify-content: space-between }
