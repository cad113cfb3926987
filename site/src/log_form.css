.questions { display: flex; flex-wrap: wrap; gap: 1.5rem 3rem; align-items: start }
.questions > .stack { flex: 1 1 20rem; --gap: 0.6rem }
fieldset { flex: 0 1 16rem; margin: 0; padding: 0; border: 0 }
legend, .legend { margin: 0; padding: 0; font-weight: 600 }

.compass { display: grid; grid-template-columns: repeat(3, 5rem); gap: 0.4rem; margin-top: 0.6rem }
.compass .option { flex-direction: column; height: 4.4rem; font-weight: 600 }

.answer-row { display: flex; flex-wrap: wrap; align-items: center; justify-content: space-between; gap: 0.3rem 1rem; padding-top: 0.6rem; border-top: 1px solid var(--border) }
.answers { display: grid; grid-template-columns: repeat(3, 1fr); gap: 0.3rem; flex: 0 1 19rem }

/* The radio button covers its tile, so it still takes clicks, keys and the focus. */
.option {
  position: relative;
  display: flex;
  align-items: center;
  justify-content: center;
  gap: 0.1rem;
  padding: 0.45rem 0.3rem;
  border: 1px solid var(--border);
  border-radius: 10px;
  font-size: 0.92rem;
  white-space: nowrap;
}

.option input { position: absolute; inset: 0; width: 100%; height: 100%; margin: 0; opacity: 0; cursor: pointer }
.option:hover { border-color: var(--primary) }
.option:has(:focus-visible) { outline: 2px solid var(--ring); outline-offset: 2px }
.option:has(:checked) { border-color: var(--primary); color: var(--primary-foreground); background: var(--primary) }
.option.quiet:has(:checked) { border-color: var(--muted-foreground); color: inherit; background: var(--muted); font-weight: 600 }

@media (max-width: 30rem) {
  fieldset, .answers { flex-basis: 100% }
  .compass { grid-template-columns: repeat(3, 1fr) }
}
