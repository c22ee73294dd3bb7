@import "stet/look";

/* The build works out the page's colors from this one. A view's own styles are in the .css file
   that's beside it. */
@palette { color: #2f6b4a; gray: warm }

:root {
  --gold: #f2b632;
  --radius: 10px;
  --font-size: 15px;
  --font-heading: "Iowan Old Style", "Palatino Linotype", Georgia, "Liberation Serif", serif;
}

@media (prefers-color-scheme: light) {
  :root { --background: #fdfaf4 }
}

h1 { font-size: clamp(1.8rem, 4vw, 2.4rem); line-height: 1.15 }
h2 { font-family: var(--font-heading); font-size: 1.4rem }
h1, h2, p { overflow-wrap: anywhere }
.brand { font-family: var(--font-heading); font-size: 1.25rem }
.account-menu .wide-only { max-width: 10rem; overflow: hidden; text-overflow: ellipsis }
.hint { display: block; margin-top: .3rem; color: var(--muted-foreground) }
.note { padding-inline-start: .75rem; border-inline-start: 3px solid var(--border); white-space: pre-line }
.short-form { max-width: 28rem }

/* A tablet has the nav in its top bar, with no room for its icons or the names beside it. */
@media (48rem < width < 74rem) {
  .brand span, .account-menu .wide-only, .nav-icon svg { display: none }
  .shell .nav-icon { display: contents }
}

.nav-icon { display: flex; align-items: center; gap: .2rem }
.nav-icon svg { width: 1.2rem; height: 1.2rem }
.count {
  min-width: 1.15rem;
  padding-inline: .25rem;
  border-radius: 1rem;
  background: var(--gold);
  color: #2b1d00;
  font: 700 .7rem/1.15rem var(--font-sans);
  text-align: center;
}

/* A picture or an emblem, then some words, and then any buttons. */
.media { display: flex; align-items: flex-start; gap: .9rem }
.media > :nth-child(2) { flex: 1; min-width: 0 }
.media :where(h2, p) { margin-block: 0 .15rem }
.emblem {
  display: grid;
  flex: none;
  place-items: center;
  width: 2.6rem;
  height: 2.6rem;
  border-radius: 50%;
  background: var(--selected);
  color: var(--primary-text);
}
.emblem svg { width: 1.3rem; height: 1.3rem }
.tight { gap: .5rem; align-items: start; justify-items: start }

.card.urgent { border-color: var(--ring); background: var(--selected) }
.urgent .emblem { background: var(--primary); color: var(--primary-foreground) }

.lit-star { fill: var(--gold); color: var(--warning) }
.emblem.gold { background: var(--warning-soft); color: var(--warning) }
.card.starred { border-color: var(--gold); background: var(--warning-soft) }
.starred .emblem { background: var(--card) }

.sign-in { width: 100%; max-width: 24rem; margin-inline: auto }
.signed-out { visibility: hidden }
.sign-in-again { width: 26rem; border: 0; background: none; box-shadow: none }
.sign-in-again[open] { display: grid; gap: 1rem }
.sign-in-again > .row { order: -1 }
.sign-in-again::backdrop { background: var(--background) }
fieldset[name=code] { display: contents }
