.rose { width: 100%; max-width: 19rem; margin-inline: auto }
.ring { fill: none; stroke: var(--border) }
.petal { cursor: pointer }
.target { fill: transparent }
.petal:hover .target, .selected .target { fill: color-mix(in srgb, var(--primary) 12%, transparent) }
.fill { fill: var(--tone, var(--muted)); stroke: color-mix(in srgb, var(--tone, var(--muted)) 70%, black); stroke-linejoin: round }
.selected .fill { stroke: var(--foreground); stroke-width: 2 }
text { fill: var(--foreground); font-size: 11px; font-weight: 600; text-anchor: middle; dominant-baseline: central }
.calm { fill: var(--on-tone, var(--foreground)) }
