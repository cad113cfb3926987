.welcome {
  display: grid;
  gap: 1.5rem 2.5rem;
  align-items: center;
  align-content: center;
  max-width: 66rem;
  min-height: 100dvh;
  margin-inline: auto;
  padding: 1rem;
}

@media (min-width: 52rem) { .welcome { grid-template-columns: 1fr 23rem } }

.moon { width: 2.75rem; height: 2.75rem; color: var(--moonlight) }
h1 { font-size: clamp(2rem, 5vw, 3rem) }
.lead { font-size: 1.2rem }
ol { display: grid; gap: 0.6rem; margin: 0; padding-inline-start: 1.25rem }
b { color: var(--moonlight) }
