@import "stet/look";

/* The brown of a bolete's cap. The build works out the page's other colors from it. */
@palette { color: #8a4b24; gray: warm }

:root { --stem: #cdb088; --toadstool: #cf4a38; --font-heading: "Iowan Old Style", Charter, Georgia, "Liberation Serif", serif }

/* The frame */
.mushroom { width: 1.5em; height: 1.5em; flex: none }
.mushroom .cap { fill: var(--primary-text) }
.mushroom .stem { fill: var(--stem) }
.brand { font-family: var(--font-heading); font-size: 1.15rem }
.count { margin-inline-start: auto }
.account { flex-wrap: nowrap; justify-content: space-between }
.account > a { display: flex; align-items: center; gap: .5rem; min-width: 0; color: inherit; text-decoration: none }

/* Signing in */
.doorway, .refusal { padding: 4rem 1rem }
.refusal { text-align: center }
.sign-in { width: 100%; max-width: 24rem; margin-inline: auto }
.sign-in h1 { display: flex; align-items: center; gap: .5rem }
.signed-out { visibility: hidden }
.sign-in-again { width: 26rem; border: 0; background: none; box-shadow: none }
.sign-in-again[open] { display: grid; gap: 1rem }
.sign-in-again > .row { order: -1 }
.sign-in-again::backdrop { background: var(--background) }

/* Forms */
.form-dialog { width: 30rem }
[role=alertdialog] p { white-space: pre-line; overflow-wrap: anywhere }
.form-dialog :is([role=combobox], :has(> [role=combobox])) { width: 100% }
.choices { display: flex; flex-flow: row wrap; gap: .5rem 1.25rem; margin: 0; padding: 0; border: 0 }
.choices.two-columns { display: grid; grid-template-columns: repeat(auto-fit, minmax(12rem, 1fr)) }
.field-pair { display: grid; grid-template-columns: 1fr 1fr; gap: 1rem; align-items: start }

.empty > .row { margin-top: .75rem }
.badges { display: inline-flex; flex-wrap: wrap; gap: .35rem }
.cards { display: grid; grid-template-columns: repeat(auto-fill, minmax(min(100%, 24rem), 1fr)); gap: 1rem; margin: 0; padding: 0; list-style: none }

/* This sets the color in which a buyer's silence is drawn. */
.is-quiet { --silence: var(--toadstool) }
.is-late { --silence: var(--warning-mark) }
.is-steady { --silence: var(--success-mark) }

/* A buyer's page */
.phone { display: inline-flex; align-items: center; gap: .35rem; white-space: nowrap }
.note { white-space: pre-wrap; overflow-wrap: anywhere }
.contact { --gap: .5rem; justify-items: start; align-items: start }
.record { display: grid; gap: 2.25rem 3rem; margin-top: 2.5rem }
.record > .details { order: -1 }
@media (min-width: 64rem) {
  .record { grid-template-columns: minmax(0, 1fr) 17rem; align-items: start }
  .record > .details { order: 0 }
}
.sections { --gap: 2.25rem }
.history { list-style: none; margin: 0 0 1rem; padding: 0 }
.history li { display: grid; grid-template-columns: 6.5rem 1fr 2rem; gap: .5rem; align-items: baseline; min-height: 2.5rem; margin: 0; padding-block: .5rem; border-bottom: 1px solid var(--border) }
.history li > button { align-self: start; margin-block: -.25rem }
.history time { color: var(--muted-foreground); font-variant-numeric: tabular-nums }
:is(.history, .hits) .event { margin-inline-end: .5rem; font-weight: 500 }
:is(.history, .hits) .event svg { display: inline; margin-inline-end: .4rem; vertical-align: -.15em }

/* The days of the week */
.week { display: grid; grid-template-columns: repeat(7, minmax(0, 1fr)); gap: .2rem; margin: 0 0 .5rem; padding: 0; list-style: none }
.week li { display: grid; align-content: start; margin: 0; padding-block: .4rem; border: 1px solid var(--border); border-radius: var(--radius); font-size: .8rem; text-align: center }
.week li.is-off { border-style: dashed; background: var(--muted); color: var(--muted-foreground) }
.week strong { font-size: 1rem }
.week small { font-size: .72rem }
.day-boxes { display: grid; gap: 0; margin: 0; padding: 0; border: 0 }
.day-box { display: flex; flex-wrap: wrap; align-items: center; gap: 0 .5rem; border-bottom: 1px solid var(--border) }
.day-box > label { flex: 1; padding-block: .7rem }
.day-box > .field-error { order: 1; flex-basis: 100%; margin: -.5rem 0 .4rem }

/* The farm's calendar */
.calendar-part { max-width: 40rem }
.closures small, .farm-closed { overflow-wrap: anywhere }

/* The results */
.outcome.after_call { background: var(--success-mark) }
.outcome.without_call { background: var(--stem) }
.outcome.came_back { background: var(--warning-mark) }
.outcome.lost { background: var(--toadstool) }
.swatch { display: inline-block; flex: none; width: .6rem; height: .6rem; margin-inline-end: .4rem; border-radius: 2px }
.bars { display: grid; gap: .85rem; margin: 0; padding: 0; list-style: none }
.bars li { display: grid; grid-template-columns: 1fr auto; gap: .25rem 1rem; margin: 0 }
.track { grid-column: 1 / -1; display: flex; gap: 2px; height: .6rem }
.track > div { border-radius: 3px }
.why { display: block }

/* Importing */
.import { max-width: 48rem }
.import textarea { min-height: 12rem; max-height: 20rem; font-variant-numeric: tabular-nums }
.preview { --gap: .5rem; margin: 0 }
