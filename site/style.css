@import "stet/look";

/* Ink on paper, with a highlighter for the words in question. */
@palette { color: #2f4b9e; gray: warm }

:root {
  --font-serif: "Iowan Old Style", Charter, Georgia, "Noto Serif", serif;
  --font-heading: var(--font-serif);
  --highlighter: light-dark(#ffd84d, #b8860b);
}

/* The frame */
.me { line-height: 1.2; font-weight: 500 }
.me small { display: block; color: var(--muted-foreground); font-weight: 400 }
.person { display: inline-flex; align-items: center; gap: .5rem }
.short-form { max-width: 28rem }
.eyebrow {
  display: flex; align-items: center; gap: .5rem;
  color: var(--muted-foreground); font-size: .75rem; font-weight: 600;
  letter-spacing: .06em; text-transform: uppercase;
}

/* A rule's wording is set like a clause in a policy. */
.wording {
  margin: 0; padding: 0; border: 0; color: var(--foreground);
  font: 1.2rem/1.65 var(--font-serif); white-space: pre-wrap; overflow-wrap: anywhere;
}
.wording mark {
  padding: .1em 0; border-radius: .2em; color: inherit;
  background: color-mix(in srgb, var(--highlighter) var(--strength, 60%), transparent);
}

/* Signing in */
.welcome {
  display: grid; grid-template-columns: 1fr 24rem; align-items: center; gap: 5rem;
  max-width: 66rem; min-height: 100dvh; margin-inline: auto; padding: 2rem 1.25rem;
}
.welcome > .stack:first-child { --gap: 1.5rem }
.welcome .eyebrow { color: var(--primary-text); font-size: .9rem }
.welcome h1 { font-size: clamp(1.7rem, 4vw, 2.6rem); line-height: 1.15 }
.welcome .wording { padding: 1rem 1.25rem; border-inline-start: 3px solid var(--primary); background: var(--muted) }
.welcome ol { color: var(--muted-foreground); font-size: 1rem; line-height: 1.9 }
@media (width < 56rem) { .welcome { grid-template-columns: 1fr; align-content: start; gap: 2rem } }

.sign-in { width: 100%; max-width: 24rem; margin-inline: auto }
.signed-out { visibility: hidden }
.sign-in-again { width: 26rem; border: 0; background: none; box-shadow: none }
.sign-in-again[open] { display: grid; gap: 1rem }
.sign-in-again > .row { order: -1 }
.sign-in-again::backdrop { background: var(--background) }
fieldset[name=code] { display: contents }
