.paper { display: grid; margin: 0; padding: 0; list-style: none }
.paper > li { display: grid; grid-template-columns: auto minmax(0, 1fr) minmax(6rem, 9rem) 1.25rem; gap: .75rem; align-items: center; margin: 0; padding-block: .625rem; border-bottom: 1px solid var(--border) }
.paper > li:first-child { padding-top: 0 }
.paper p { grid-column: 2 / -1; margin: 0 }
.paper input { width: 100%; min-width: 0; font-family: var(--font-serif); font-size: 1.05rem }
.given-right { color: var(--right) }
.given-wrong { color: var(--wrong) }
.verdict { position: relative; display: grid }
