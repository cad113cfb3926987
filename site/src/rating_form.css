.choices { display: grid; grid-template-columns: repeat(5, minmax(0, 1fr)); gap: 0.75rem }

.choice {
  display: grid;
  justify-items: center;
  align-content: start;
  gap: 0.3rem;
  padding: 1.1rem 0.6rem;
  border: 1px solid color-mix(in srgb, currentColor 22%, transparent);
  border-radius: 14px;
  text-align: center;
  background: color-mix(in srgb, currentColor 5%, transparent);
  transition: background-color 120ms;
}

.choice:hover { border-color: var(--tone); background: color-mix(in srgb, var(--tone) 22%, transparent) }
.choice[aria-pressed=true] { border-color: var(--tone); color: var(--on-tone); background: var(--tone) }
.choice b { font-size: 1.1rem }
.choice small { color: inherit; opacity: 0.85 }

.choice svg {
  width: 4rem;
  height: auto;
  stroke: light-dark(color-mix(in srgb, var(--tone) 75%, black), color-mix(in srgb, var(--tone) 85%, white));
  stroke-width: 3;
  stroke-linecap: round;
}

.choice[aria-pressed=true] svg { stroke: currentColor }

.compact .choices { gap: 0.3rem }
.compact .choice { padding: 0.6rem 0; border-radius: 10px }
.compact .choice b { font-size: clamp(0.66rem, 2.8vw, 0.85rem); font-weight: 500 }
.compact .choice svg { width: 2.25rem }

[role=status] { display: flex; align-items: center; gap: 0.4rem }
.compact [role=status] { color: var(--muted-foreground); font-size: 0.9rem }

/* On a phone, last night's choices are rows that a thumb can't miss. */
@media (max-width: 44rem) {
  .rating-form:not(.compact) .choices { grid-template-columns: 1fr; gap: 0.5rem }
  .rating-form:not(.compact) .choice { grid-template-columns: 3rem 1fr; gap: 0 0.9rem; justify-items: start; padding: 0.55rem 0.9rem; text-align: start }
  .rating-form:not(.compact) .choice svg { grid-row: span 2; align-self: center; width: 3rem }
}
