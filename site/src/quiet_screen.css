.ranked { margin: 0; padding: 0; list-style: none; container-type: inline-size }
.ranked > li {
  display: grid;
  grid-template: "times who rhythm seller actions" / 4rem minmax(0, 1.1fr) minmax(0, 1.2fr) 10.5rem auto;
  gap: .5rem 1.25rem;
  align-items: center;
  margin: 0;
  padding-block: .75rem;
}
.ranked > li + li { border-top: 1px solid var(--border) }
.times { grid-area: times; color: var(--destructive); font-family: var(--font-heading); font-size: 1.5rem }
.is-late .times { color: var(--warning) }
.who { grid-area: who; overflow-wrap: anywhere }
.who h3 { margin: 0; font: inherit; font-weight: 600 }
.who a { color: inherit; text-decoration: none }
.who a:hover { text-decoration: underline }
.rhythm { grid-area: rhythm }
.seller { grid-area: seller; display: grid; justify-items: start; gap: .15rem }
.actions { grid-area: actions; --gap: .125rem; flex-wrap: nowrap; justify-content: end }

@container (max-width: 46rem) {
  .ranked > li { grid-template: "who times" "rhythm rhythm" "seller actions" / minmax(0, 1fr) auto }
  .times { text-align: end }
}
