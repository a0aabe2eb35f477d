.topics { display: grid; gap: .75rem; grid-template-columns: repeat(auto-fill, minmax(9.5rem, 1fr)); margin: 0; padding: 0; list-style: none }
.topics li { margin: 0 }
.topics a { height: 100%; padding: .875rem 1rem; color: inherit; text-decoration: none; align-content: start; overflow-wrap: anywhere }
.topics a:hover { border-color: var(--primary) }
.getting-started { max-width: 42rem }
.quizzes { grid-template-columns: repeat(auto-fill, minmax(min(100%, 19rem), 1fr)) }
.quizzes > .card { display: grid; gap: 1rem; grid-template-rows: auto 1fr auto }
.quizzes h3 { margin: 0; font: 600 1.15rem var(--font-heading); overflow-wrap: anywhere }
.preview { margin: 0; padding: 0 0 0 1rem; border-inline-start: 2px solid color-mix(in srgb, var(--wrong) 45%, transparent); list-style: none }
.preview li { display: flex; align-items: center; min-height: 2.5rem; margin: 0; border-bottom: 1px solid color-mix(in srgb, var(--primary) 18%, transparent) }
