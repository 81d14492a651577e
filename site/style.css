@import "stet/look";

/* The plum of a house curtain. It's kept apart from the verdicts' colors, which carry meaning. */
@palette { color: #6b2a63; gray: warm }

:root {
  --font-heading: "Iowan Old Style", "Palatino Linotype", Palatino, Georgia, "Liberation Serif", serif;
  --font-size: 15px;
  --radius: 10px;
}

h1 { font-size: 2rem }
h2 { font-size: 1.35rem }
h1, h2, h3 { overflow-wrap: anywhere }
.short-form { max-width: 28rem }

.sign-in { width: 100%; max-width: 24rem; margin-inline: auto }
.signed-out { visibility: hidden }
.sign-in-again { width: 26rem; border: 0; background: none; box-shadow: none }
.sign-in-again[open] { display: grid; gap: 1rem }
.sign-in-again > .row { order: -1 }
.sign-in-again::backdrop { background: var(--background) }
fieldset[name=code] { display: contents }

.cards {
  display: grid;
  grid-template-columns: repeat(auto-fill, minmax(min(100%, 19rem), 1fr));
  gap: 1rem;
  padding: 0;
  list-style: none;
}
.actions { justify-content: end; flex-wrap: nowrap; --gap: 0.25rem }
