@import "stet/look";

/* The build works out the page's colors from this one, which is the sky at dusk. */
@palette { color: #4b3fa7 }

:root { --font-heading: "Iowan Old Style", Charter, Georgia, "Liberation Serif", serif }

.shell > header { --background: #1d1942; --accent: #37307a; --secondary: #37307a; background: var(--background) }
.bat { width: 2.25rem; height: auto; flex: none; color: #f6d98b }
.brand { font-family: var(--font-heading) }

/* Signing in */

.welcome { display: grid; min-height: 100dvh; align-items: center; grid-template-columns: 1fr 1fr }
.dusk {
  display: grid; align-content: center; gap: 1rem; height: 100%; padding: clamp(1.5rem, 6vw, 5rem);
  color: #f1eeff; background: linear-gradient(#14112e, #352b78 70%, #7a4a82);
}
.dusk .bat { width: 6rem }
.dusk h1 { margin: 0; font-size: clamp(1.75rem, 4vw, 3rem); line-height: 1.1; color: inherit }
.dusk p { max-width: 30rem; font-size: 1.1rem }
.sign-in { width: calc(100% - 2rem); max-width: 24rem; margin: 1rem auto }
.signed-out { visibility: hidden }
.sign-in-again { width: 26rem; border: 0; background: none; box-shadow: none }
.sign-in-again[open] { display: grid; gap: 1rem }
.sign-in-again > .row { order: -1 }
.sign-in-again::backdrop { background: var(--background) }
fieldset[name=code] { display: contents }

/* A list beside the form that adds to it */

.setup-part { display: grid; grid-template-columns: minmax(0, 1fr) 22rem; gap: 2rem; align-items: start }
.steps { display: grid; gap: .75rem; padding: 0 }
.steps li { display: flex; align-items: center; gap: .625rem }
.steps .done { color: var(--success) }
.farm { max-width: 28rem }
.pair { display: grid; grid-template-columns: repeat(auto-fit, minmax(8.5rem, 1fr)); gap: 1rem }

/* How a recorder is doing */

.stop, .two-lines { display: grid; grid-template-columns: minmax(0, 1fr); justify-items: start }
.stop small, .two-lines small { color: var(--muted-foreground) }
.stop .status { font-weight: 600 }
.gauge { display: inline-grid; gap: .25rem; min-width: 7rem; font-variant-numeric: tabular-nums }
.bar { display: flex; height: .375rem; overflow: hidden; border-radius: 1rem; background: var(--border) }
.gauge .bar > * { background: var(--primary) }
.gauge.low .bar > * { background: var(--warning-mark) }
.gauge.spent { color: var(--destructive) }
.facts { display: grid; grid-template-columns: repeat(auto-fit, minmax(9.5rem, 1fr)); gap: 1.25rem }
.facts dt { margin-bottom: .25rem; font-size: .85em; color: var(--muted-foreground) }
.facts dd { margin: 0; overflow-wrap: anywhere }
.facts .whole-row { grid-column: 1 / -1; white-space: pre-wrap }

/* Visits */

tr:has(.struck-out) td { color: var(--muted-foreground); text-decoration: line-through }
.change { margin-top: .25rem; overflow-wrap: anywhere }
.visit-notes { max-width: min(16rem, 100%); overflow: hidden; text-overflow: ellipsis; white-space: nowrap }
.visit-form { max-width: none }
.visit-form :not(footer) > button + button { margin-inline-start: .5rem }
.visit-form .facts { margin: 0; background: var(--muted) }
.check-time { display: grid; gap: .5rem }
.tiles { display: grid; grid-template-columns: repeat(auto-fit, minmax(max(14rem, 40%), 1fr)); gap: .5rem 1rem; padding: 0; border: 0 }
.tiles label {
  display: flex; align-items: center; min-height: 2.75rem; padding: .5rem .75rem; cursor: pointer;
  border: 1px solid var(--border); border-radius: var(--radius);
}
.tiles input { margin-block: 0 }
.tiles label:has(:checked) { border-color: var(--primary); background: var(--selected) }

/* Findings */

.findings dialog { text-align: start }
.strays { display: grid; gap: .5rem; overflow-wrap: anywhere }
.strays ul { max-height: 10rem; margin: 0; overflow-y: auto }
.found small { max-width: 32rem; white-space: pre-wrap; overflow-wrap: anywhere }

@media (max-width: 52rem) {
  .welcome, .setup-part { grid-template-columns: minmax(0, 1fr) }
}

/* Nights. Doubt and loss have patterns as well as colors, for those who can't tell the colors apart. */

:root {
  --covered: light-dark(#1b7f6b, #35b597);
  --doubtful: light-dark(#f2c14e, #e0b040);
  --lost: light-dark(#c8372d, #e5675c);
}
[class*=night-] { print-color-adjust: exact }
.night-covered { background: var(--covered); color: var(--card) }
.night-untested { background: var(--doubtful); color: #2b2000 }
.night-disturbed {
  background: linear-gradient(to top, light-dark(#4b3fa7, #6f62d6) 25%, var(--doubtful) 0);
  color: #2b2000;
}
.night-suspect {
  background: repeating-linear-gradient(135deg, var(--doubtful) 0 4px, #c9821a 4px 6px);
  color: #2b2000;
}
.night-lost {
  background: radial-gradient(#0004 1px, transparent 1.5px) 0 0 / 5px 5px, var(--lost);
  color: var(--card);
}
.night-due { background: color-mix(in srgb, var(--covered) 30%, var(--card)) }
.night-silent { background: color-mix(in srgb, var(--lost) 17%, var(--card)) }
.night-vacant { background: var(--secondary); color: var(--muted-foreground) }

.legend { display: flex; flex-wrap: wrap; gap: .375rem 1rem; margin: 0; padding: 0; font-size: .85em; color: var(--muted-foreground) }
.legend li { display: flex; align-items: center; gap: .375rem }
.swatch { flex: none; width: 1rem; height: 1rem; border-radius: 3px }
.season-picker { width: auto }

/* The whole farm's calendar */

.overview { margin-top: 1.5rem; display: grid; grid-template-columns: minmax(0, 1fr) 15rem; gap: 1.25rem; align-items: start }
.card-heading { justify-content: space-between }
.card-heading h2 { margin: 0 }
.soonest h2, .soonest .list { margin: 0 }
.soonest li { display: block }
.soonest small { white-space: normal }
.farm-calendar { display: grid; grid-template-columns: fit-content(9rem) minmax(0, 1fr) auto auto; gap: .375rem .75rem }
.turbine-row { display: grid; grid-column: 1 / -1; grid-template-columns: subgrid; align-items: center }
.turbine-row > a { overflow-wrap: anywhere; font-weight: 600 }
.turbine-row .badge { justify-self: start }
.score { text-align: end; white-space: nowrap; font-variant-numeric: tabular-nums; color: var(--muted-foreground) }
.score b { color: var(--foreground) }
.axis { grid-column: 2; position: relative; height: 2.25rem; font-size: .75rem; color: var(--muted-foreground) }
.axis > *, .strip .tonight { position: absolute; left: calc(100% * var(--at) / var(--nights)) }
.axis > * { bottom: 0; padding-left: .25rem; border-left: 1px solid var(--input); white-space: nowrap; line-height: 1.3 }
.axis .tonight { top: 0; bottom: auto; padding: 0; border: 0; translate: -50%; font-weight: 600; color: var(--primary-text) }
.strip { position: relative; display: flex; height: 1.75rem }
.strip > span { width: calc(100% * var(--count) / var(--nights)) }
.with-gaps .strip > span { mask: linear-gradient(to left, transparent min(1.5px, 15%), #000 0) 0 0 / calc(100% / var(--count)) 100% }
.strip .tonight { inset-block: -.1875rem; margin-left: -2px; border-left: 2px solid var(--primary-text) }

/* One turbine's calendar */

h1 .badge { vertical-align: middle; font-family: var(--font-sans); font-size: .875rem; letter-spacing: 0 }
.months { display: grid; grid-template-columns: repeat(auto-fill, minmax(min(100%, 15rem), 1fr)); gap: 1.5rem; align-items: start }
.months:not(:has(> :nth-child(3))) { grid-template-columns: repeat(auto-fill, minmax(min(100%, 19rem), 1fr)) }
.month { display: grid; grid-template-columns: repeat(7, minmax(0, 1fr)); gap: 3px; text-align: center; break-inside: avoid }
.month h3 { grid-column: 1 / -1; margin: 0 0 .25rem; text-align: start }
.month small { font-size: .75rem; color: var(--muted-foreground) }
.day { position: relative; display: grid; place-items: center; aspect-ratio: 1.15; border-radius: 5px; font-weight: 600 }
.day svg { position: absolute; top: 2px; right: 2px; width: 30%; height: auto }
.day[aria-current] { z-index: 1; outline: 2px solid var(--primary-text); outline-offset: 1px }
.out-of-season, .day.night-vacant { font-weight: 400; color: var(--muted-foreground) }
.runs { display: grid; grid-template-columns: auto auto 1fr; gap: .5rem .75rem; padding: 0 }
.runs li { display: grid; grid-column: 1 / -1; grid-template-columns: subgrid; align-items: center }
.runs b { font-weight: 600; white-space: nowrap }

@media (max-width: 68rem) {
  .overview { grid-template-columns: minmax(0, 1fr) }
}

@media (max-width: 40rem) {
  .farm-calendar { grid-template-columns: minmax(0, 1fr) auto auto; row-gap: .75rem }
  .turbine-row { row-gap: .25rem }
  .axis, .strip { grid-column: 1 / -1 }
  .strip { order: 1; height: 1.25rem }
  .axis > :nth-child(even):not(.tonight) { display: none }
}
