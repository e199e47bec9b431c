.gap-chart { --plot-height: 8rem; position: relative; padding-top: 1.5rem }
.gap-chart ol { display: grid; grid-auto-flow: column; grid-auto-columns: minmax(0, 1fr); margin: 0; padding: 0; list-style: none }
.gap-chart li { margin: 0; text-align: center }
.gap-chart small { display: grid; padding-top: .35rem; color: var(--muted-foreground); font-size: .75rem; line-height: 1.25 }
.column { display: flex; align-items: end; justify-content: center; height: var(--plot-height); border-bottom: 1px solid var(--border) }
.bar { position: relative; width: 62%; max-width: 3.5rem; border-radius: .3rem .3rem 0 0; background: var(--stem) }
.now .bar { background: var(--silence, var(--input)) }
.days { position: absolute; z-index: 1; bottom: 100%; left: 50%; translate: -50% -2px; padding-inline: .25rem; border-radius: .25rem; background: var(--background); font-size: .8rem; font-weight: 600; line-height: 1.3 }
.plot { position: absolute; z-index: 1; inset-inline: 0; height: var(--plot-height) }
.usual { position: absolute; inset-inline: 0; border-top: 1.5px dashed var(--primary-text) }
.usual-key::before { content: ""; display: inline-block; width: 1.5rem; margin-inline-end: .4rem; border-top: 1.5px dashed var(--primary-text); vertical-align: middle }

/* On a phone, each date goes on two lines. */
@media (max-width: 40rem) {
  .gap-chart small { font-size: .68rem; word-spacing: 3rem }
  .left-out { margin-top: .3rem; padding-top: .2rem; border-top: 1px solid var(--border); word-spacing: normal }
}
