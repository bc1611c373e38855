@import "stet/look";

/* The build works out the page's colors from this one, which is the sky at dusk. */
@palette { color: #4b3fa7 }

:root { --font-heading: "Iowan Old Style", Charter, Georgia, "Liberation Serif", serif }

.bat { width: 2.25rem; height: auto; flex: none; color: var(--primary-text) }
.brand { font-family: var(--font-heading) }

/* Signing in */

.welcome { display: grid; min-height: 100dvh; align-items: center; grid-template-columns: 1fr 1fr }
.night-sky {
  display: grid; align-content: center; gap: 1rem; height: 100%; padding: clamp(1.5rem, 6vw, 5rem);
  color: #f1eeff; background: linear-gradient(#14112e, #352b78 70%, #7a4a82);
}
.night-sky .bat { width: 6rem; color: #f6d98b }
.night-sky h1 { font-size: clamp(1.75rem, 4vw, 3rem); line-height: 1.1; color: inherit }
.night-sky p { max-width: 30rem; font-size: 1.1rem }
.sign-in { width: calc(100% - 2rem); max-width: 24rem; margin: 1rem auto }
.signed-out { visibility: hidden }
.sign-in-again { width: 26rem; border: 0; background: none; box-shadow: none }
.sign-in-again[open] { display: grid; gap: 1rem }
.sign-in-again > .row { order: -1 }
.sign-in-again::backdrop { background: var(--background) }
fieldset[name=code] { display: contents }

/* A list beside the form that adds to it */

.setup-part { display: grid; grid-template-columns: minmax(0, 1fr) 22rem; gap: 2rem; align-items: start }
.farm { max-width: 28rem }
.pair { display: grid; grid-template-columns: repeat(auto-fit, minmax(8.5rem, 1fr)); gap: 1rem }

/* How a recorder is doing */

.stop, .two-lines { display: grid; justify-items: start }
.stop small, .two-lines small { color: var(--muted-foreground) }
.stop .status { font-weight: 600 }
.gauge { display: inline-grid; gap: .25rem; min-width: 7rem; text-align: start; font-variant-numeric: tabular-nums }
.bar { display: flex; height: .375rem; overflow: hidden; border-radius: 1rem; background: var(--border) }
.gauge .bar > * { background: var(--primary) }
.gauge.low .bar > * { background: var(--warning-mark) }
.gauge.spent { color: var(--destructive) }
.facts { display: grid; grid-template-columns: repeat(auto-fit, minmax(9.5rem, 1fr)); gap: 1.25rem }
.facts dt { margin-bottom: .25rem; font-size: .85em; color: var(--muted-foreground) }
.facts dd { margin: 0; overflow-wrap: anywhere }
.facts .whole-row { grid-column: 1 / -1; white-space: pre-wrap }

/* Visits */

tr:has(.struck-out) td { color: var(--muted-foreground); text-decoration: line-through }
.change { margin-top: .25rem; overflow-wrap: anywhere }
.visit-notes { max-width: 16rem; overflow: hidden; text-overflow: ellipsis; white-space: nowrap }
.tiles { display: grid; grid-template-columns: 1fr 1fr; gap: .5rem; padding: 0; border: 0 }
.tiles label {
  align-items: center; min-height: 2.75rem; padding: .5rem .75rem; cursor: pointer;
  border: 1px solid var(--border); border-radius: var(--radius);
}
.tiles label:has(:checked) { border-color: var(--primary); background: var(--selected) }

@media (max-width: 52rem) {
  .welcome, .setup-part { grid-template-columns: minmax(0, 1fr) }
}
