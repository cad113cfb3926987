.month { display: grid; grid-template-columns: repeat(7, minmax(0, 1fr)); gap: clamp(3px, 0.7vw, 8px) }
.weekday { color: var(--muted-foreground); text-align: center }

.night {
  position: relative;
  display: grid;
  grid-template-rows: auto 1fr 1.3rem;
  min-height: clamp(4.6rem, 9vw, 5.8rem);
  padding: clamp(2px, 0.6vw, 8px);
  border: 1px dashed var(--input);
  border-radius: 10px;
  color: var(--muted-foreground);
  text-decoration: none;
}

a.night:hover { outline: 2px solid var(--primary) }
.upcoming { border-color: transparent; background: var(--muted); opacity: 0.55 }
.scored { border-color: transparent; color: var(--on-tone); background: var(--tone) }
.top { display: flex; justify-content: space-between; font-size: 0.82rem }
.wind { display: inline-flex; align-items: center; gap: 0.1rem }
.average { place-self: center; font-size: clamp(1rem, 2.2vw, 1.45rem); line-height: 1.1 }
.open { color: var(--primary-text); font-size: 0.85rem; font-weight: 600 }
.own { place-self: center; padding-block: 0; font-size: 0.72rem; white-space: nowrap; box-shadow: 0 0 0 1.5px var(--card) }
