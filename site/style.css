@import "stet/look";

/* The build works out the page's colors from this one. `stet doc PAGE-PARTS.look` has the other settings, and the classes. */
@palette { color: #1f4e8c; gray: warm }

.sign-in { width: 100%; max-width: 24rem; margin-inline: auto }
.signed-out { visibility: hidden }
.sign-in-again { width: 26rem; border: 0; background: none; box-shadow: none }
.sign-in-again[open] { display: grid; gap: 1rem }
.sign-in-again > .row { order: -1 }
.sign-in-again::backdrop { background: var(--background) }
fieldset[name=code] { display: contents }

/* Lapis marks what's proposed, and gold what's confirmed. Pieces are drawn on a cloth. */
:root {
  --font-heading: "Iowan Old Style", "Palatino Linotype", Palatino, Georgia, "Liberation Serif", serif;
  --lapis: light-dark(#1f4e8c, #4a82d1);
  --gold: #f2b824;
  --cloth: light-dark(#f3ede2, #26221d);
}

.account { display: flex; align-items: center; gap: 0.5rem; color: inherit; text-decoration: none }
.excerpt { display: -webkit-box; -webkit-box-orient: vertical; -webkit-line-clamp: 2; overflow: hidden }
.cloth { background: var(--cloth); border-radius: var(--radius); overflow: hidden }

.with-aside { display: grid; gap: 2rem; align-items: start }
.with-aside > * { display: grid; gap: 1rem; min-width: 0 }
@media (min-width: 56rem) { .with-aside { grid-template-columns: 1fr 20rem } }

.gallery { display: grid; grid-template-columns: repeat(auto-fill, minmax(14rem, 1fr)); gap: 1.5rem 1rem; list-style: none; padding: 0; margin: 0 }
.tile { display: grid; gap: 0.15rem; color: inherit; text-decoration: none }
.tile .cloth { margin-bottom: 0.5rem }
.tile:hover .cloth { outline: 2px solid var(--lapis) }
