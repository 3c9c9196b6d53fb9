@import "stet/look";

/* The build works out the page's colors from this one. `stet doc PAGE-PARTS.look` has the other settings, and the classes. */
@palette { color: #ff7a29; gray: warm }

:root { --font-heading: "Iowan Old Style", "Palatino Linotype", Georgia, serif }

/* A board, with a narrower column beside it, or below it on a phone. */
.lakeside { display: grid; grid-template-columns: minmax(0, 1fr); gap: 1.5rem 2rem; align-items: start }
@media (min-width: 56rem) { .lakeside { grid-template-columns: minmax(0, 1fr) 21rem } }

.sign-in { width: 100%; max-width: 24rem; margin-inline: auto }
.signed-out { visibility: hidden }
.sign-in-again { width: 26rem; border: 0; background: none; box-shadow: none }
.sign-in-again[open] { display: grid; gap: 1rem }
.sign-in-again > .row { order: -1 }
.sign-in-again::backdrop { background: var(--background) }
fieldset[name=code] { display: contents }
