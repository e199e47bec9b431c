.panel { display: flex; flex-wrap: wrap; align-items: center; gap: .5rem .75rem; padding: .75rem 1rem; border-radius: var(--radius); background: var(--selected) }
.panel > p { flex: 1 1 18rem; max-width: none; margin: 0 }
.lost { background: var(--secondary) }
