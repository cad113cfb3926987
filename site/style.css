@import "stet/look";

@palette { color: #4448a8; gray: warm }

:root {
  --radius: 12px;
  --font-size: 16px;
  --font-heading: "Iowan Old Style", "Palatino Linotype", Palatino, Georgia, "Liberation Serif", serif;
  --moonlight: #f8e7b0;
}

h1 { font-size: 2.1rem }
h2 { font-family: var(--font-heading); font-size: 1.45rem }
form.card { max-width: none }
.brand { font-family: var(--font-heading); font-size: 1.15rem }

/* The five ratings, from cool to hot. A word or a number always goes with the colour. */
.tone-1 { --tone: #8fcfd0; --on-tone: #10302f }
.tone-2 { --tone: #cfe3b4; --on-tone: #26330f }
.tone-3 { --tone: #f7d774; --on-tone: #3d2e00 }
.tone-4 { --tone: #f0975a; --on-tone: #3d1a00 }
.tone-5 { --tone: #c23a48; --on-tone: #fff }

.score {
  display: inline-block;
  min-width: 1.7em;
  padding: 0.1em 0.4em;
  border-radius: 0.45em;
  color: var(--on-tone);
  background: var(--tone);
  font-weight: 700;
  font-variant-numeric: tabular-nums;
  text-align: center;
}

.scale-key { --gap: 0.4rem 1.1rem; font-size: 0.9rem }
.area-name, .own-area { white-space: normal; overflow-wrap: anywhere }
.big-score { font-size: 1.6rem }

.wind-arrow { flex: none; width: 1.3em; height: 1.3em; fill: none; stroke: currentColor; stroke-width: 1.8; stroke-linecap: round; stroke-linejoin: round }

.cards { display: grid; grid-template-columns: repeat(auto-fill, minmax(min(100%, 24rem), 1fr)); gap: 1rem }
.method { display: grid; gap: 0.4rem; max-width: 48rem }

/* These override the data table's least widths, so that its three columns fit on a phone. */
.by-activity th, .by-activity td { min-width: 0; white-space: normal }
.by-activity td:first-child { width: 36%; overflow-wrap: anywhere }

/* Something that a person wrote, with its line breaks. */
.note { padding-inline-start: 0.8rem; border-inline-start: 3px solid var(--border); white-space: pre-wrap; overflow-wrap: anywhere }

.signed-out { visibility: hidden }
.sign-in-again { width: 26rem; border: 0; background: none; box-shadow: none }
.sign-in-again[open] { display: grid; gap: 1rem }
.sign-in-again > .row { order: -1 }
.sign-in-again::backdrop { background: var(--background) }
