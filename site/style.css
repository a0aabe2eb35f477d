@import "stet/look";

/* Ink on paper, with a red pen for what's wrong. */
@palette { color: #2b4c9b; gray: warm }

:root {
  --font-serif: "Iowan Old Style", "Palatino Linotype", Charter, Georgia, "DejaVu Serif", serif;
  --font-heading: var(--font-serif);
  --wrong: light-dark(#b3261e, #ff9d94);
  --right: light-dark(#1b6b3a, #7fd8a0);
  --caution: light-dark(#8a5200, #f2c063);
}

.brand { line-height: 1.15 }
.account-menu { padding-inline: .5rem }

/* Parts that several screens share */
.titled { display: grid; gap: .125rem }
.titled > .row-link { font-weight: 600 }
.titled small { color: var(--muted-foreground); font-weight: normal }
.with-aside { display: grid; gap: 2rem; align-items: start; grid-template-columns: minmax(0, 1fr) }
@media (width >= 68rem) { .with-aside { grid-template-columns: minmax(0, 3fr) minmax(0, 2fr) } }
.back { display: inline-flex; align-items: center; gap: .375rem; width: fit-content; color: var(--muted-foreground); text-decoration: none }
.eyebrow { font: 600 .75rem var(--font-sans); letter-spacing: .06em; text-transform: uppercase; color: var(--muted-foreground) }
.list > li { column-gap: .75rem }
.prose { white-space: pre-line; overflow-wrap: anywhere }
.cards { display: grid; gap: 1rem; grid-template-columns: repeat(auto-fill, minmax(min(100%, 22rem), 1fr)); margin: 0; padding: 0; list-style: none }
.cards > .card { align-content: start; margin: 0 }
.cards h3 a { color: inherit; text-decoration: none }
.cards h3 a:hover { color: var(--primary-text) }
.facts { display: grid; grid-template-columns: auto minmax(0, 1fr); gap: .5rem 1rem; align-items: baseline; margin: 0 }
.facts dt { color: var(--muted-foreground); font-size: .875rem; font-weight: normal }
.facts dd { margin: 0 }
nav a { position: relative }
nav .count { margin-inline-start: auto; padding-inline: .45rem; border-radius: 1rem; background: var(--primary); color: var(--primary-foreground); font-size: .75rem }
@media (width < 48rem) { nav .count { position: absolute; top: .125rem; inset-inline-start: 55% } }

/* Answers and warnings */
.answers > li { gap: .5rem 1rem }
.set-aside li > .titled { min-width: 9rem }
.answers > li > .answer { flex: none; max-width: 12rem }
.answers > li > .caution { flex: 100% }
@media (width >= 48rem) {
  .answers > li > span.answer { min-width: 5.5rem; max-width: 50% }
  .answers > li > .caution { margin-top: -.375rem; padding-inline-start: 6.5rem }
}
.set-aside .answer, .also-right .answer:not(.right) { --ink: var(--muted-foreground); border-style: dashed }
.answers a { width: fit-content; font-weight: 600; text-decoration: none }

/* An underline would make + look like ±. */
a:has(.math) { text-decoration: none }
a:has(.math):hover { color: var(--primary-text) }

.gives { display: grid; gap: .375rem; margin: 0; padding: 0; list-style: none }
.gives li { display: flex; gap: .625rem; align-items: center; margin: 0 }
.chips { display: inline-flex; flex-wrap: wrap; gap: .375rem; align-items: center }
.gives .chips { flex: none; max-width: 60% }
.gives:has(.answer + .answer) li + li { padding-top: .375rem; border-top: 1px dashed var(--border) }
.gives li .answer { min-width: 3.25rem }
.gives a { color: inherit; text-decoration: none }
.gives a:hover { text-decoration: underline }
.caution { display: flex; gap: .4rem; align-items: start; margin: 0; color: var(--caution); font-size: .875rem }
.caution svg { flex: none; margin-top: .15em }
.question-number { min-width: 1.25rem; color: var(--muted-foreground); font-variant-numeric: tabular-nums; font-size: .875rem; font-weight: 600 }
@media (width < 48rem) { td:has(.badges:empty) { display: none } }
.badges { display: inline-flex; flex-wrap: wrap; gap: .25rem }
.suggestion { display: grid; gap: .5rem; padding: .75rem 1rem; border-radius: var(--radius); background: color-mix(in srgb, var(--primary) 7%, transparent) }
.suggestion p { margin: 0 }

/* Forms */
dialog.editor { width: 36rem }
.field { display: grid; gap: .375rem; align-content: start }
.field input { width: 100% }
[role=option]:has(.fraction) { padding-block: .375rem }
.asked { color: var(--foreground); display: flex; gap: 1rem; align-items: center; justify-content: space-between; padding: .75rem 1rem; border-radius: var(--radius); background: var(--muted); font-size: 1.1rem }

/* Signing in */
.sign-in { width: 100%; max-width: 24rem; margin-inline: auto }
.signed-out { visibility: hidden }
.sign-in-again { width: 26rem; border: 0; background: none; box-shadow: none }
.sign-in-again[open] { display: grid; gap: 1rem }
.sign-in-again > .row { order: -1 }
.sign-in-again::backdrop { background: var(--background) }
