@import "stet/look";

/* The build works out the page's colors from this one. `stet doc PAGE-PARTS.look` has the other settings, and the classes. */
@palette { color: #ff7a29; gray: warm }

:root { --font-heading: "Iowan Old Style", "Palatino Linotype", Georgia, serif }

/* A board, with a narrower column beside it, or below it on a phone. */
.lakeside { display: grid; grid-template-columns: minmax(0, 1fr); gap: 1.5rem 2rem; align-items: start }
@media (min-width: 56rem) {
  .lakeside { grid-template-columns: minmax(0, 1fr) 21rem }
  .lakeside > .stage { position: sticky; top: 4.5rem }
}

.lakeside aside { --gap: 1rem; overflow-wrap: anywhere }
.lakeside aside .card { --gap: 0.6rem; padding: 1rem }
.lakeside aside h3 small { font-family: var(--font-sans); font-weight: 400 }

/* The board, with what's happening above it and what to do about it below. */
.stage { display: grid; grid-template-columns: minmax(0, 1fr); gap: 0.9rem }
.stage > hgroup { text-align: center; overflow-wrap: anywhere }
.stage > hgroup h2 { font-family: var(--font-heading); font-size: 1.9rem }
.stage > hgroup p { margin-inline: auto; max-width: none }
.own-turn > hgroup h2 { color: var(--primary-text) }
.own-turn .controls { border-color: var(--primary) }
.controls {
  display: flex;
  flex-wrap: wrap;
  align-items: center;
  gap: 0.5rem 0.75rem;
  min-height: 4.25rem;
  padding: 0.6rem 1rem;
  border: 1px solid var(--border);
  border-radius: 0.75rem;
  background: var(--card);
}
.controls > p { flex: 1 1 14rem; margin: 0; max-width: none }

.seat-0 { --seat: #4fe3ff }
.seat-1 { --seat: #8df26a }
.seat-2 { --seat: #c29bff }
.seat-3 { --seat: #ff8fd0 }
.seat-4 { --seat: #f4f4f8 }
.seat-5 { --seat: #5f97ff }

.players { display: grid; gap: 0.15rem; margin: 0 -0.5rem; padding: 0; list-style: none }
.players li { display: flex; align-items: center; gap: 0.5rem; min-height: 2.25rem; margin: 0; padding-inline: 0.5rem; border-radius: 0.5rem }
.player-name { flex: 1; font-weight: 600 }
.player-name small { font-weight: 400 }

.sign-in { width: 100%; max-width: 24rem; margin-inline: auto }
.signed-out { visibility: hidden }
.sign-in-again { width: 26rem; border: 0; background: none; box-shadow: none }
.sign-in-again[open] { display: grid; gap: 1rem }
.sign-in-again > .row { order: -1 }
.sign-in-again::backdrop { background: var(--background) }
fieldset[name=code] { display: contents }
