.topics { display: grid; gap: .75rem; grid-template-columns: repeat(auto-fill, minmax(9.5rem, 1fr)); margin: 0; padding: 0; list-style: none }
.topics li { margin: 0 }
.topics a { height: 100%; padding: .875rem 1rem; color: inherit; text-decoration: none; align-content: start; overflow-wrap: anywhere }
.topics a:hover { border-color: var(--primary) }
.getting-started { max-width: 42rem }
