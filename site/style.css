@import "stet/look";

/* The build works out the page's colors from this one. */
@palette { color: #1f4e8c; gray: warm }

/* Lapis marks what's proposed, and gold what's confirmed. Pieces are drawn on a cloth. */
:root {
  --font-size: 15px;
  --font-heading: "Iowan Old Style", "Palatino Linotype", Palatino, Georgia, "Liberation Serif", serif;
  --lapis: light-dark(#1f4e8c, #3a72c4);
  --gold: #f2b824;
  --cloth: light-dark(#f3ede2, #26221d);
}

/* Signing in */
.welcome { display: grid; gap: 2rem 4rem; place-content: center; align-items: center; min-height: 100dvh; padding: 1.5rem }
.welcome > :first-child { text-align: center }
.welcome h1 { font-size: 2.2rem }
.sign-in { width: 100%; max-width: 24rem; margin-inline: auto }
.signed-out { visibility: hidden }
.sign-in-again { width: 26rem; border: 0; background: none; box-shadow: none }
.sign-in-again[open] { display: grid; gap: 1rem }
.sign-in-again > .row { order: -1 }
.sign-in-again::backdrop { background: var(--background) }
fieldset[name=code] { display: contents }

/* Layout */
.account { display: flex; align-items: center; gap: 0.5rem; color: inherit; text-decoration: none }
.with-aside { display: grid; gap: 1.5rem 2.5rem; align-items: start; max-width: none }
.with-aside > * { display: grid; grid-template-columns: minmax(0, 1fr); gap: 1.25rem; min-width: 0 }
.with-aside section { display: grid; gap: 0.5rem }
.stats { grid-template-columns: repeat(3, minmax(0, 1fr)) }
.stats + .with-aside { margin-top: 2rem }

@media (min-width: 56rem) {
  .welcome { grid-template-columns: 28rem 22rem }
  .with-aside { grid-template-columns: minmax(0, 1fr) 22rem }
  .with-aside.aside-first { grid-template-columns: 24rem minmax(0, 1fr) }
  /* The pieces are read first, and on a wide screen they're still at the side. */
  .with-aside.pieces-first > :first-child { order: 1 }
}

/* Text */
h1 .badge { font-family: var(--font-sans); letter-spacing: normal; vertical-align: middle }
.prose { white-space: pre-line; overflow-wrap: anywhere }
.prose:empty { display: none }
.excerpt { display: -webkit-box; -webkit-box-orient: vertical; -webkit-line-clamp: 2; overflow: hidden }
.edge { display: inline-block }
.requests li { flex-wrap: wrap }
.requests li > div { flex-basis: 18rem }
.requests li > div, .log li > div, .tried li > div { display: grid; gap: 0.3rem }

/* Drawings and photographs */
.cloth { background: var(--cloth); border-radius: var(--radius); overflow: hidden }
.gallery { display: grid; grid-template-columns: repeat(auto-fill, minmax(14rem, 1fr)); gap: 1.5rem 1rem; margin: 0; padding: 0; list-style: none }
.tile { display: grid; gap: 0.25rem; color: inherit; text-decoration: none }
.tile > * { margin: 0 }
.tile .cloth { margin-bottom: 0.4rem }
.tile:hover .cloth { outline: 2px solid var(--lapis) }
.previews { display: grid; gap: 1rem; grid-template-columns: repeat(auto-fit, minmax(16rem, 1fr)) }
.previews:empty { display: none }
.empty.cloth { min-height: 18rem; align-content: center }
.photograph { display: grid; gap: 0.5rem; margin: 0; font-size: 0.9em }
.photograph img { display: block; width: 100%; height: min(26rem, 80vw); object-fit: contain }
.edge-label { flex: none; display: grid; place-items: center; min-width: 2rem; height: 2rem; border: 1px solid #7d5833; border-radius: 1rem; background: #fffaf0; color: #2d2114; font-weight: 600 }
.edge-label.joined { background: var(--gold) }

/* Forms */
.field-grid { display: grid; grid-template-columns: repeat(auto-fit, minmax(17rem, 1fr)); gap: 1rem }
.field-grid.sides { grid-template-columns: repeat(auto-fit, minmax(7rem, 1fr)) }
.picker { display: grid; gap: 0.5rem }
.suggestion { display: grid; padding-block: 0.2rem }
.change form + .previews { margin-top: 1.25rem }
.edge-choices [aria-pressed=true] { background: var(--lapis); color: #fff }

/* A test at the desk */
.test h2 { margin: 0; font-size: 1.05rem }
.test form { gap: 0.75rem; max-width: none; border-top: 1px solid var(--border); padding-top: 1rem }
.test textarea { min-height: 2.4rem }
.askers { display: grid; gap: 0.6rem; margin: 0; padding: 0; list-style: none }
.askers:empty { display: none }
.verdicts { display: flex; flex-flow: row wrap; gap: 0.5rem }
.verdicts label { flex: 1 0 8rem; margin: 0; padding: 0.5rem 0.7rem; border: 1px solid var(--input); border-radius: var(--radius); cursor: pointer }
.verdicts label:has(:checked) { border-color: var(--lapis); outline: 1px solid var(--lapis) }

/* Pieces to fetch. A gold bar runs beside those that are joined. */
.fetch { border-inline-start: 3px solid var(--border); padding-inline-start: 0.75rem }
.fetch.joined { border-color: var(--gold) }
.fetch h3 { margin: 0; font: 600 0.85rem var(--font-sans) }
.fetch > .list { margin-bottom: 0 }
.place { display: block; font-size: 0.875em; color: var(--muted-foreground) }

/* Benches */
.benches { --gap: 0.5rem 1.5rem; max-width: none; padding: 0; list-style: none }
.with-aside :is(.pieces + section, .needs) { margin-top: 1rem }
.need { --gap: 0.5rem }
.brief p { margin: 0.4rem 0 0 }
.need > .row h3 { margin: 0; font-size: 1.05rem }

@media print {
  .screen-only { display: none }
  .test, .need { break-inside: avoid }
}
