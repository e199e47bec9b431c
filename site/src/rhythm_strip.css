.strip { display: block; width: 100%; height: 1.25rem; padding-inline: 5px; overflow: visible }
.past { stroke: var(--stem); stroke-width: 2 }
.since { stroke: var(--silence); stroke-width: 1.5; stroke-dasharray: 2 4 }
.today { stroke: var(--silence); stroke-width: 2; stroke-linecap: round }
.order { fill: var(--primary-text) }
.missed { fill: var(--background); stroke: var(--silence, var(--toadstool)); stroke-width: 1.5 }
.key { display: flex; align-items: center; gap: .3rem }
.key svg { width: 12px; height: 12px }
.key svg ~ svg { margin-inline-start: .6rem }
