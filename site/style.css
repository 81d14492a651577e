@import "stet/look";
@import "./floating.css";

/* The plum of a house curtain. It's kept apart from the verdicts' colors, which carry meaning. */
@palette { color: #6b2a63; gray: warm }

:root {
  --font-heading: "Iowan Old Style", "Palatino Linotype", Palatino, Georgia, "Liberation Serif", serif;
  --font-size: 15px;
  --radius: 10px;
  --limelight: #ffd166;
}

h1 { font-size: 2rem }
h2 { font: 700 1.4rem/1.25 var(--font-heading) }
main section { border-top-color: transparent; padding-top: 0 }
h1, h2, h3 { overflow-wrap: anywhere }
.short-form { max-width: 28rem }

/* ## Signing in */
.sign-in { width: 100%; max-width: 24rem; margin-inline: auto }
.signed-out { visibility: hidden }
.sign-in-again { width: 26rem; border: 0; background: none; box-shadow: none }
.sign-in-again[open] { display: grid; gap: 1rem }
.sign-in-again > .row { order: -1 }
.sign-in-again::backdrop { background: var(--background) }
fieldset[name=code] { display: contents }

/* ## Lists and forms */
.cards {
  display: grid;
  grid-template-columns: repeat(auto-fill, minmax(min(100%, 19rem), 1fr));
  gap: 1rem;
  padding: 0;
  list-style: none;
}

.actions { flex: none; flex-wrap: nowrap; justify-content: end; margin-inline-start: auto; --gap: 0.25rem }
.fields { display: grid; grid-template-columns: repeat(auto-fit, minmax(7.5rem, 1fr)); gap: 0.75rem; align-items: start }
.spaced { --column-width: 22rem; column-gap: 3rem }
.list > li { align-items: center }
.list > li > div > :is(small, p) { white-space: normal }
.list > li > div > a { width: fit-content; font-weight: 600 }
.headlines > div { border-top: 0 }
dialog:has(> form) { width: 32rem }

/* ## Verdicts
   Trouble is a solid color, so that it stands out from what's clear even without its hue. */
.tone-plain { --tone-fill: var(--muted); --tone-edge: var(--border); --tone-ink: var(--foreground) }
.tone-chosen { --tone-fill: var(--primary); --tone-edge: var(--primary); --tone-ink: var(--primary-foreground) }
.tone-unwatched { --tone-fill: var(--background); --tone-edge: light-dark(#948b86, #7d746f); --tone-ink: var(--muted-foreground) }
.tone-losing { --tone-fill: light-dark(#fbe0e0, #45191e); --tone-edge: light-dark(#eaa6aa, #8c3640); --tone-ink: light-dark(#861824, #ffc9cd) }
.tone-clear { --tone-fill: light-dark(#d9f0e1, #143524); --tone-edge: light-dark(#9fd3b2, #2b6144); --tone-ink: light-dark(#14532d, #b4e8c7) }
.tone-blocked { --tone-fill: #bf2a3a; --tone-edge: #bf2a3a; --tone-ink: #fff }
.tone-too_dim { --tone-fill: light-dark(#37458f, #4858b3); --tone-edge: var(--tone-fill); --tone-ink: #fff }
.tone-turned_away { --tone-fill: #f0a232; --tone-edge: #d98a18; --tone-ink: #331d00 }

.verdict {
  display: inline-flex;
  gap: 0.3rem;
  align-items: center;
  padding: 0.1rem 0.55rem 0.1rem 0.4rem;
  border: 1px solid var(--tone-edge);
  border-radius: 1rem;
  background: var(--tone-fill);
  color: var(--tone-ink);
  font-size: 0.85rem;
  font-weight: 500;
  white-space: nowrap;
  print-color-adjust: exact;
}

.verdict svg { width: 0.9rem; height: 0.9rem }
.verdict.tone-unwatched { border-style: dashed }

/* ## Moments */
.moment-number {
  display: inline-grid;
  flex: none;
  place-content: center;
  min-width: 1.9rem;
  height: 1.9rem;
  border-radius: 1rem;
  background: color-mix(in oklab, var(--primary) 13%, transparent);
  color: var(--primary-text);
  font: 600 0.9rem var(--font-sans);
}

.setup-row { display: flex; flex: 1; gap: 0.75rem; align-items: center; min-width: 0; overflow-wrap: anywhere }
.setup-row small { display: block; color: var(--muted-foreground) }

.beside-diagram { display: grid; gap: 1.5rem 3rem; align-items: start; grid-template-columns: minmax(0, 1fr) }
@media (min-width: 56rem) { .beside-diagram { grid-template-columns: minmax(0, 6fr) minmax(0, 5fr) } }

.chips { display: inline-flex; max-width: none; flex-wrap: wrap; gap: 0.3rem 0.4rem; align-items: center; font-size: 0.85rem }
.moment-heading { display: flex; flex: 1 1 18rem; gap: 0.75rem; align-items: start; min-width: 0; overflow-wrap: anywhere }
.remedies { --gap: 0.5rem }
.seat-counts { grid-template-columns: repeat(3, 1fr); text-align: center }

/* The link in such a card's heading covers the whole card. */
.linked-card { position: relative; display: grid; grid-template: 1fr auto auto / minmax(0, 1fr); gap: 0.9rem }
.linked-card:hover { border-color: var(--primary) }
.linked-card h2 { font-size: 1.2rem }
.linked-card h2 a { color: inherit; text-decoration: none }
.linked-card h2 a::after { content: ""; position: absolute; inset: 0 }

/* ## What asks for attention */
.on-stage { outline: 3px solid light-dark(#d99a00, var(--limelight)); outline-offset: -1px }
.shell nav .badge { background: var(--limelight); color: #2b1d2a }

/* When a section's row becomes a card, its moments need the card's whole width. */
@media (max-width: 48rem) {
  .journeys td:has(.strip) { display: block; flex-basis: 100%; grid-column: 1 / -1 }
  .journeys td:has(.strip)::before { content: none }
}

@media print {
  :root { color-scheme: light }
  .shell > header > :not(.brand) { display: none }
}
