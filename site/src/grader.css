/* The box fits 24 characters, which are all as wide as each other in its font. */
.grader { --box-width: 16rem }

/* The ranking stays in view beside a long paper. At 1280, the paper has room for a key of 24 characters. */
@media screen and (width >= 68rem) {
  .grader { grid-template-columns: minmax(min(38.75rem, 66%), 3fr) minmax(0, 2fr); grid-template-rows: auto 1fr; row-gap: 1.25rem }
  aside { grid-area: 1 / 2 / 3; position: sticky; top: 1rem; max-height: calc(100dvh - 2rem); overflow-y: auto }
  #under-answer { display: none }
}

@media (width >= 48rem) {
  .headings { display: grid; grid-template-columns: 1fr calc(var(--box-width) + 1.75rem); margin-bottom: -.5rem }
  .key { display: grid }
}

/* Every key is as wide as the paper's longest, so they line up. The box's font makes that width known. */
.key { --label-width: 1.875rem; position: relative; flex: auto; width: calc(var(--label-width) + max(var(--longest-key) + .25rem, 3.5rem)); min-width: 0; color: var(--muted-foreground); font: .9375rem var(--font-mono) }
.key :global(.math) { font: inherit }
.form { display: grid; grid-template-columns: var(--label-width) minmax(0, 1fr); align-items: baseline }
.sr-only + .form::before { content: "KEY" / ""; font: 600 .625rem var(--font-sans); letter-spacing: .06em }
.key small { padding-inline-start: var(--label-width); font: .75rem var(--font-sans) }

.paper { margin: 0; padding: 0; list-style: none; font-size: 1rem }
.paper > li { display: grid; grid-template-columns: 1.25rem minmax(0, 1fr); column-gap: .5rem; align-items: baseline; align-content: center; min-height: 3.5rem; margin: 0; padding-block: .5rem; border-bottom: 1px solid var(--border) }
.paper :global(.left-out) { margin: 0 }

/* The margins leave room for the answer above it, and for the two bars of a phone. */
#under-answer { grid-column: 2; scroll-margin-block: 6.5rem 4.5rem }

/* The key and the box stay together, and move down if the question doesn't fit beside them. */
.line { display: flex; flex-wrap: wrap; gap: .375rem .75rem; align-items: baseline; justify-content: end }
.prompt { flex: auto }
.marking { display: flex; gap: .375rem .5rem; align-items: baseline; justify-content: end; min-width: 0 }
.written { flex: none; display: grid; grid-template-columns: var(--box-width) 1.25rem; gap: .5rem; align-items: baseline }

/* On a tablet, long keys get a line of their own. */
@media (width < 56rem) { .marking { flex-wrap: wrap } }
@media (width < 48rem) {
  .marking, .written { flex: 100% }
  .written { grid-template-columns: minmax(0, 1fr) 1.25rem }
}
.paper input { width: 100%; min-width: 0; padding-inline: .5rem; font: 1rem var(--font-mono) }
.given-right { color: var(--right) }
.given-wrong { color: var(--wrong) }
.verdict { position: relative; display: grid; align-self: center }
