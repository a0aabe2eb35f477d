.math { font-family: var(--font-serif); font-size: 1.07em; white-space: pre-line; overflow-wrap: anywhere }

/* The parts are inline and wrap, so that a copy of a fraction stays on one line. */
.fraction { display: inline-block; width: min-content; margin-inline: .1em; vertical-align: middle; font-size: .85em; line-height: 1.2; text-align: center; overflow-wrap: normal }
.fraction > :not(.sign) { display: inline-block; width: 100%; padding-inline: .2em; vertical-align: top }
.fraction > :first-child { border-bottom: 1px solid }
sup { font-size: .7em; line-height: 0 }
.sign { font-size: 0; line-height: 0 }

.answer {
  --ink: var(--wrong);
  display: inline-block;
  min-width: 2.5rem;
  padding: .15rem .6rem;
  border: 1px solid color-mix(in srgb, var(--ink) 28%, transparent);
  border-radius: .4rem;
  background: color-mix(in srgb, var(--ink) 7%, transparent);
  color: var(--ink);
  text-align: center;
  vertical-align: middle;
}
.answer.right { --ink: var(--right) }
