@import "stet/look";

/* The brown of a bolete's cap. The build works out the page's other colors from it. */
@palette { color: #8a4b24; gray: warm }

:root { --font-heading: "Iowan Old Style", Charter, Georgia, "Liberation Serif", serif }

/* The frame */
.mushroom { width: 1.5em; height: 1.5em; flex: none }
.mushroom .cap { fill: var(--primary-text) }
.mushroom .stem { fill: #d9bf9a }
.brand { font-family: var(--font-heading); font-size: 1.15rem }
.account { flex-wrap: nowrap; justify-content: space-between }
.account > a { display: flex; align-items: center; gap: .5rem; min-width: 0; color: inherit; text-decoration: none }

/* Signing in */
.doorway { padding-top: 12vh }
.sign-in { width: 100%; max-width: 24rem; margin-inline: auto }
.sign-in h1 { display: flex; align-items: center; gap: .5rem }
.signed-out { visibility: hidden }
.sign-in-again { width: 26rem; border: 0; background: none; box-shadow: none }
.sign-in-again[open] { display: grid; gap: 1rem }
.sign-in-again > .row { order: -1 }
.sign-in-again::backdrop { background: var(--background) }

/* Forms */
.form-dialog { width: 30rem }
.field-pair { display: grid; grid-template-columns: 1fr 1fr; gap: 1rem; align-items: start }

/* A buyer's page */
.phone { display: inline-flex; align-items: center; gap: .35rem; white-space: nowrap }
.note { white-space: pre-wrap; overflow-wrap: anywhere }
.contact { --gap: .5rem; justify-items: start; align-items: start }
