/* The box fits 24 characters, which are all as wide as each other in its font. */
.grader { --box-width: 16rem }

/* The ranking stays in view beside a long paper. */
@media screen and (width >= 68rem) {
  .grader { grid-template-rows: auto 1fr; row-gap: 1.25rem }
  aside { grid-area: 1 / 2 / 3; position: sticky; top: 1rem; max-height: calc(100dvh - 2rem); overflow-y: auto }
  #under-answer { display: none }
}

@media (width >= 48rem) {
  .headings { display: grid; grid-template-columns: 1fr calc(var(--box-width) + 1.75rem); margin-bottom: -.5rem }
  .key { display: flex; gap: .5rem; align-items: baseline }
}

.key { position: relative; color: var(--muted-foreground) }
.key::before { content: "KEY" / ""; font: 600 .625rem var(--font-sans); letter-spacing: .06em }
.forms { display: grid }
.key small { font-size: .75rem }

.paper { margin: 0; padding: 0; list-style: none; font-size: 1rem }
.paper > li { display: grid; grid-template-columns: 1.25rem minmax(0, 1fr); column-gap: .5rem; align-items: baseline; align-content: center; min-height: 3.5rem; margin: 0; padding-block: .5rem; border-bottom: 1px solid var(--border) }
.paper :global(.left-out) { margin: 0 }

/* The margins leave room for the answer above it, and for the two bars of a phone. */
#under-answer { grid-column: 2; scroll-margin-block: 6.5rem 4.5rem }

/* A part that doesn't fit beside the others moves down whole, so none is squeezed. */
.line { display: flex; flex-wrap: wrap; gap: .375rem .75rem; align-items: baseline; justify-content: end }
.prompt { flex: auto }
.written { display: grid; grid-template-columns: minmax(0, var(--box-width)) 1.25rem; gap: .5rem; align-items: baseline }
@media (width < 48rem) { .written { flex: 100%; grid-template-columns: minmax(0, 1fr) 1.25rem } }
.paper input { width: 100%; min-width: 0; padding-inline: .5rem; font: 1rem var(--font-mono) }
.given-right { color: var(--right) }
.given-wrong { color: var(--wrong) }
.verdict { position: relative; display: grid; align-self: center }
