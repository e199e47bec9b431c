.card { display: flex; flex-direction: column; gap: .85rem; margin: 0 }
header { display: flex; flex-wrap: nowrap; align-items: start; justify-content: space-between; gap: 1rem }
h2 { margin: 0; font-size: 1.2rem; overflow-wrap: anywhere }
h2 a { color: inherit; text-decoration: none }
h2 a:hover { text-decoration: underline }
p, footer { margin: 0 }
.progress strong { font-weight: 600 }
.progress { display: grid; align-content: start; gap: .15rem; flex: 1; padding: .6rem .75rem; border-radius: var(--radius); background: var(--muted) }
