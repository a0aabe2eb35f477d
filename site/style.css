@import "stet/look";

/* Ink on paper, with a red pen for what's wrong. */
@palette { color: #2b4c9b; gray: warm }

:root {
  --font-serif: "Iowan Old Style", "Palatino Linotype", Charter, Georgia, "DejaVu Serif", serif;
  --font-heading: var(--font-serif);
  --wrong: light-dark(#b3261e, #ff9d94);
  --right: light-dark(#1b6b3a, #7fd8a0);
  --caution: light-dark(#8a5200, #f2c063);
}

/* Parts that several screens share */
.titled { display: grid; gap: .125rem }
.titled small { color: var(--muted-foreground); font-weight: normal }
.with-aside { display: grid; gap: 2rem; align-items: start; grid-template-columns: minmax(0, 1fr) }
@media (width >= 68rem) { .with-aside { grid-template-columns: minmax(0, 3fr) minmax(0, 2fr) } }
.back { display: inline-flex; align-items: center; gap: .375rem; width: fit-content; color: var(--muted-foreground); text-decoration: none }
.eyebrow { font: 600 .75rem var(--font-sans); letter-spacing: .06em; text-transform: uppercase; color: var(--muted-foreground) }
.prose { white-space: pre-line; overflow-wrap: anywhere }
dialog.editor { width: 36rem }

/* Signing in */
.sign-in { width: 100%; max-width: 24rem; margin-inline: auto }
.signed-out { visibility: hidden }
.sign-in-again { width: 26rem; border: 0; background: none; box-shadow: none }
.sign-in-again[open] { display: grid; gap: 1rem }
.sign-in-again > .row { order: -1 }
.sign-in-again::backdrop { background: var(--background) }
fieldset[name=code] { display: contents }
