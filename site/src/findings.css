.findings { display: grid; gap: .75rem; margin: 0; padding: 0; list-style: none }
.findings:empty { display: none }
.findings > li { --gap: .875rem; margin: 0 }
.leading { border-color: var(--primary) }

.leaders { display: grid; gap: .25rem; max-height: 40dvh; margin-top: .5rem; padding: .5rem .75rem; overflow-y: auto; border: 1px solid var(--primary); border-radius: var(--radius) }
.leaders p { margin: 0 }
.leaders .eyebrow { letter-spacing: normal; text-transform: none }
.leader { font-size: .875rem; font-weight: 600; overflow-wrap: anywhere }

.score { display: flex; gap: .625rem; align-items: center }
.place { display: grid; flex: none; place-items: center; width: 1.75rem; height: 1.75rem; border-radius: 50%; background: var(--muted); font-weight: 600 }
.leading .place { background: var(--primary); color: var(--primary-foreground) }
.explains { font-size: .875rem; font-weight: 600 }
meter { flex: 0 1 5rem; min-width: 2rem; margin-inline-start: auto }

.suspect { display: grid; gap: .25rem }
.suspect + .suspect { padding-top: .875rem; border-top: 1px dashed var(--border) }
.suspect :is(h3, p) { margin: 0 }
.fit, details { font-size: .875rem }
.fit { color: var(--muted-foreground) }
details { border: 0; padding: 0 }
summary { justify-content: start; width: fit-content; min-height: 0; padding-block: .125rem; color: var(--primary-text) }
