.note-search { display: flex; flex-flow: row nowrap; gap: .5rem; max-width: 48rem }
.note-search input { flex: 1; min-width: 0 }
.hits { max-width: 48rem; margin: 0; padding: 0; border-top: 1px solid var(--border); list-style: none }
.hits li { position: relative; display: grid; grid-template-columns: minmax(0, 1fr) auto; gap: .15rem 1rem; align-items: baseline; margin: 0; padding-block: .75rem; border-bottom: 1px solid var(--border); overflow-wrap: anywhere }
.hits li > :is(div, p) { grid-column: 1 / -1; margin: 0 }
.hits time { color: var(--muted-foreground); font-variant-numeric: tabular-nums }
.hits a { font-weight: 600; text-decoration: none }
.hits a:hover { text-decoration: underline }

/* The link covers its whole entry, so it's easy to tap. */
.hits a::after { content: ""; position: absolute; inset: 0 }
