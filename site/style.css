@import "stet/look";

/* Ink on paper, with a highlighter for the words in question. */
@palette { color: #2f4b9e; gray: warm }

:root {
  --font-serif: "Iowan Old Style", Charter, Georgia, "Noto Serif", serif;
  --font-heading: var(--font-serif);
  --highlighter: light-dark(#ffd84d, #b8860b);
}

/* The frame */
.alert { max-width: none }
.empty { gap: .75rem }
.me { max-width: 15vw; overflow: hidden; line-height: 1.2; font-weight: 500; text-overflow: ellipsis; white-space: nowrap }
hgroup, .verdict, .confirm { overflow-wrap: anywhere }  /* These have names, which may be one long word. */
.me small { display: block; color: var(--muted-foreground); font-weight: 400 }
.person { display: inline-flex; align-items: center; gap: .5rem }
.short-form { max-width: 28rem }
.eyebrow {
  display: flex; align-items: center; gap: .5rem;
  color: var(--muted-foreground); font: 600 .75rem var(--font-sans);
  letter-spacing: .06em; text-transform: uppercase;
}

/* A rule's wording is set like a clause in a policy. */
.wording {
  margin: 0; padding: 0; border: 0; color: var(--foreground);
  font: 1.2rem/1.65 var(--font-serif); white-space: pre-wrap; overflow-wrap: anywhere;
}
.wording mark {
  padding: .1em 0; border-radius: .2em; color: inherit;
  background: color-mix(in srgb, var(--highlighter) var(--strength, 60%), transparent);
}

.wording .word {
  display: inline; width: auto; min-height: 0; padding: 0; border-radius: .2em; font: inherit;
  text-decoration: underline dotted var(--input); text-underline-offset: .25em;
}
.wording .word:hover { background: color-mix(in srgb, var(--highlighter) 30%, transparent) }
.wording .word[aria-pressed=true] { background: color-mix(in srgb, var(--highlighter) 75%, transparent) }
.clause { --gap: .9rem; border-top: 3px solid var(--primary) }
.clause details { border-block-end: 0 }
.doubts { display: grid; gap: .3rem; margin: 0; padding: 0; list-style: none }
.doubts li { margin: 0 }
.doubts q { font: 1.05rem var(--font-serif) }

/* What's waiting for someone */
.tasks { display: grid; grid-template-columns: repeat(auto-fill, minmax(min(19rem, 100%), 1fr)); gap: 1rem; max-width: none; padding: 0; list-style: none }
.tasks:empty { display: none }
.tasks + header { margin-block: 2rem .5rem }
.tasks li { display: grid; margin: 0 }
.task { display: grid; grid-template-rows: auto 1fr auto; gap: .5rem; color: inherit; text-decoration: none; overflow-wrap: anywhere }
.task:hover { border-color: var(--ring) }
.task > * { margin: 0 }
.task .excerpt {
  display: -webkit-box; align-self: start; overflow: hidden; -webkit-box-orient: vertical; -webkit-line-clamp: 3;
  color: var(--muted-foreground); font: 1.02rem/1.45 var(--font-serif);
}
.task .step { display: flex; align-items: center; gap: .35rem; color: var(--primary-text); font-weight: 600 }

.due { display: flex; align-items: center; gap: .4rem; margin: 0; color: var(--muted-foreground) }
.deadline:empty { display: none }

/* The wording stays in view beside the cases, as on two facing pages. */
.spread { display: grid; grid-template-columns: minmax(0, 1fr); gap: 1.5rem 2rem; align-items: start; max-width: none }
@media screen and (width >= 56rem) {
  .spread { grid-template-columns: minmax(0, 2fr) minmax(0, 3fr) }
  .side-pane { position: sticky; top: 4.5rem; max-height: calc(100dvh - 5.5rem); margin: -4px; padding: 4px; overflow-y: auto }
  .spread > :not(.side-pane) { grid-column: 2 }  /* This puts a form's refusal under its button. */
  .side-pane > * { flex-shrink: 0 }
}

/* Cases */
.case { display: grid; gap: .75rem; scroll-margin-top: 5rem; overflow-wrap: anywhere }
.case > *, .case .outcome, .case form > * { max-width: none; margin: 0 }
.case textarea, .case input:not([type=radio]) { width: 100% }
.case > header { display: flex; flex-wrap: wrap; align-items: center; gap: .5rem }
.case > header > :first-child { margin-inline-end: auto }
.case > .link { justify-self: start }
.situation { font-size: 1.05rem; line-height: 1.5; white-space: pre-wrap }
.outcomes { display: grid; gap: .4rem; margin: 0; padding: 0; border: 0; list-style: none }
.outcome {
  display: flex; align-items: center; gap: .65rem; margin: 0; padding: .55rem .75rem;
  border: 1px solid var(--border); border-radius: var(--radius); font-weight: 400;
}
.outcome > .letter + * { flex: 1 }
.outcome.intended { border-color: var(--success-mark); background: var(--success-soft) }
.letter {
  display: inline-grid; flex: none; place-items: center; width: 1.6rem; height: 1.6rem;
  border-radius: .35rem; background: var(--secondary); font-size: .8rem; font-weight: 600;
}

.note { padding-inline-start: .75rem; border-inline-start: 2px solid var(--border); white-space: pre-wrap }

/* Answering */
label.outcome { cursor: pointer }
label.outcome:hover { background: var(--muted) }
label.outcome:has(:checked) { border-color: var(--ring); border-style: solid; background: var(--selected); color: inherit }
label.outcome:has(:checked) .letter { background: var(--primary); color: var(--primary-foreground) }
.outcome.unsure { border-style: dashed; color: var(--muted-foreground) }
.case .clear-answer { flex: none; min-height: 2.5rem; margin-block: -1.25rem }  /* So no outcome moves when it appears. */
.tally { align-items: center }
.tally progress { width: 8rem }
.turnout { display: grid; grid-template-columns: 1fr 1fr; gap: 1.5rem; padding-inline: .25rem }
.roster { padding-inline: .25rem }
.roster ul ~ h2 { margin-top: .75rem }
.turnout > div, .roster { display: grid; align-content: start; gap: .5rem; min-width: 0 }
:is(.turnout, .roster) ul { display: grid; grid-template-columns: minmax(0, 1fr); gap: .4rem; margin: 0; padding: 0 }
:is(.turnout, .roster) li { display: flex; align-items: center; gap: .5rem; margin: 0 }
:is(.turnout, .roster) .name { flex: 1; overflow: hidden; text-overflow: ellipsis; white-space: nowrap }
:is(.turnout, .roster) small { white-space: nowrap }
:is(.turnout, .roster) .avatar { width: 1.6rem; height: 1.6rem; font-size: .65rem }

/* Results */
.verdict { display: grid; gap: .6rem; border-color: transparent; background: var(--secondary) }
.verdict[data-verdict=understood] { background: var(--success-soft) }
.verdict[data-verdict=misread] { background: var(--warning-soft) }
.verdict > * { margin: 0 }
.verdict h2 { font: 700 1.35rem var(--font-serif) }
.verdict ul { display: grid; gap: .3rem; padding: 0 }
.verdict li { display: flex; align-items: center; gap: .5rem; margin: 0 }
.verdict .highlights { display: grid; gap: .3rem; padding-top: .6rem; border-top: 1px solid color-mix(in srgb, currentColor 15%, transparent) }
.verdict .highlights p { margin: 0 }
.verdict li svg { flex: none; color: var(--success) }
.verdict li.unmet { font-weight: 600 }
.verdict li.unmet svg { color: var(--destructive) }
/* The names stay over the table as it scrolls. So they get half of it at most, and the focus keeps clear of them. */
.answer-grid { max-height: 30rem; container-type: inline-size; scroll-padding-inline-start: 70% }
.answer-grid .name { width: max-content; max-width: 50cqi; overflow: clip; white-space: normal; overflow-wrap: anywhere }
@media (width >= 40rem) { .answer-grid small { display: inline } }
.answer-grid :is(th, td):not(:first-child) { padding-inline: .25rem; text-align: center }
.answer-grid .letter { background: var(--success-soft); color: var(--success); text-decoration: none }
.answer-grid .letter.model { background: var(--success); color: var(--background) }
.answer-grid .letter.differs { background: var(--destructive-fill); color: var(--destructive-foreground); border-radius: 50% }
.answer-grid .letter.blank { background: none; color: var(--muted-foreground) }
.case.misread { border-color: var(--destructive); box-shadow: 0 0 0 1px var(--destructive) }
.votes, .votes-heading { --voters: clamp(4.2rem, 9vw, 7rem); display: grid; gap: .65rem }
.votes { grid-template-columns: auto 1fr var(--voters) var(--voters) }
.votes small { display: block; font-weight: 600 }
.votes-heading { grid-template-columns: var(--voters) var(--voters); justify-content: end; padding-inline: .8rem }
.votes-heading .eyebrow { font-weight: 500; letter-spacing: 0; text-transform: none }
.voters { display: flex; flex-wrap: wrap; gap: .2rem; margin: 0; padding: 0; list-style: none }
.voters li { position: relative; display: flex; margin: 0 }
.voters .avatar { width: 1.75rem; height: 1.75rem; font-size: .68rem; box-shadow: 0 0 0 1.5px var(--card) }
.note b { font-weight: 600 }
.note.reason { border-color: var(--success-mark) }

/* Writing a round */
textarea.wording { min-height: 11rem; padding: .75rem; border: 1px solid var(--input); font-size: 1.1rem }
.outcome-field { display: grid; grid-template-columns: auto 1fr auto auto; align-items: center; gap: .6rem }
.outcome-field label { color: var(--muted-foreground); font-weight: 400 }
.outcome-field label:has(:checked) { color: var(--success) }
.readers > div { display: grid; gap: .35rem }
.add-case { width: 100%; min-height: 3rem; border: 1px dashed var(--input); background: none }
form.spread[aria-busy] .primary { opacity: .6 }  /* The look only dims a submit button. */

.last-time { display: grid; gap: .45rem; padding: .75rem; border-radius: var(--radius); background: var(--muted) }
.last-time > * { margin: 0 }
.changes { font: 1.05rem/1.55 var(--font-serif) }

/* Signing in */
.welcome {
  display: grid; grid-template-columns: 1fr 24rem; align-items: center; gap: 5rem;
  max-width: 66rem; min-height: 100dvh; margin-inline: auto; padding: 2rem 1.25rem;
}
.welcome > .stack:first-child { --gap: 1.5rem }
.welcome .eyebrow { color: var(--primary-text); font-size: .9rem }
.welcome h1 { font-size: clamp(1.7rem, 4vw, 2.6rem); line-height: 1.15 }
.welcome .wording { padding: 1rem 1.25rem; border-inline-start: 3px solid var(--primary); background: var(--muted) }
.welcome ol { color: var(--muted-foreground); font-size: 1rem; line-height: 1.9 }
@media (width < 56rem) { .welcome { grid-template-columns: 1fr; align-content: start; gap: 2rem } }

.sign-in { width: 100%; max-width: 24rem; margin-inline: auto }
.signed-out { visibility: hidden }
.sign-in-again { width: 26rem; border: 0; background: none; box-shadow: none }
.sign-in-again[open] { display: grid; gap: 1rem }
.sign-in-again > .row { order: -1 }
.sign-in-again::backdrop { background: var(--background) }
fieldset[name=code] { display: contents }
