.grader { --tracks: 1.25rem minmax(0, 1fr) minmax(5rem, 7rem) 1.25rem }
@media (width >= 48rem) { .grader { --tracks: 1.25rem minmax(0, 1fr) 6rem 7.5rem 1.25rem } }

/* The ranking stays in view beside a long paper. */
@media screen and (width >= 68rem) {
  .grader { grid-template-columns: minmax(0, 6fr) minmax(0, 5fr); grid-template-rows: auto 1fr; row-gap: 1.25rem }
  aside { grid-area: 1 / 2 / 3; position: sticky; top: 1rem; max-height: calc(100dvh - 2rem); overflow-y: auto }
}

.headings, .paper > li { grid-template-columns: var(--tracks); gap: .75rem; align-items: center }
@media (width >= 48rem) { .headings { display: grid; margin-bottom: -.5rem } }
.headings > :first-child { grid-column: 1 / 3 }
.key .form { display: block }
.key small { display: block; font-size: .75rem }
.key { position: relative; color: var(--muted-foreground) }

.paper { margin: 0; padding: 0; list-style: none; font-size: 1rem }
.paper > li { display: grid; min-height: 3.5rem; margin: 0; padding-block: .5rem; border-bottom: 1px solid var(--border) }
.paper :global(.left-out) { grid-column: 2 / -1; margin: 0 }
.paper input { width: 100%; min-width: 0; font-family: var(--font-serif); font-size: 1.05rem }
.given-right { color: var(--right) }
.given-wrong { color: var(--wrong) }
.verdict { position: relative; display: grid }
