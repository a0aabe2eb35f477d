.quiz { margin: 0; padding: 0; list-style: none }
.quiz > li { display: grid; grid-template-columns: auto minmax(0, 1fr); gap: .75rem; align-items: baseline; margin: 0; padding-block: 1rem; border-top: 1px solid var(--border); break-inside: avoid }
.quiz .stack { --gap: .625rem }
.prompt { display: flex; flex-wrap: wrap; gap: .5rem 1rem; align-items: baseline; justify-content: space-between; font-size: 1.1rem }
.prompt :global(a) { color: inherit }

@media print {
  .for-teachers { display: none }
  .with-aside { display: block }
  .quiz > li { padding-bottom: 4rem }
}
