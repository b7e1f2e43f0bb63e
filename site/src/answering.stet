// An open round, for a developer or a tester.
import editing { Draft }
import icons { Icon }
import ../../share/questions { Case, Note }
import ../../src/answers { CaseRef }
import ../../src/rule_page { OwnAnswer, ShownRound }
import ./lettering { Letter, choice_text, choices_in, letter }

pub view AnswerSheet(rule_id: Text, round: ShownRound, own: List<OwnAnswer>) {
  live answered = own.count(answer => answer.choice is not none)
  live is_saved = @answered == own.size and Server.answers.choose.pending.is_empty()

  <p class="alert">
    <Icon name={icons.lock}/>
    "Choose what the wording requires, without asking anyone. Nobody sees your answers until the round closes."
  </p>
  for i, case in round.cases key i {
    <CaseQuestion at={CaseRef { rule_id, round: round.number, case: i }} case={case} own={own[i]}/>
  }
  <p class="alert tally" class.success={@is_saved} role="status">
    if @is_saved {
      <Icon name={icons.check}/>
      "All your answers are saved. You can change them until the round closes."
      <a class="button small end" href="/">"Done"</a>
    } else if @answered == own.size {
      "Saving your answers…"
    } else {
      <progress value={@answered} max={own.size} aria-hidden="true"></progress>
      "{@answered} of {own.size} answered"
    }
  </p>
}

view CaseQuestion(at: CaseRef, case: Case, own: OwnAnswer) {
  // A choice or a clearing shows while it's being saved, and goes back if that's refused.
  live saving = Server.answers.choose.pending_for(at)
  live chosen = if @saving is some(call) { call.choice } else { own.choice }
  live number = at.case + 1

  // The card takes the focus when its "Clear my answer" goes.
  <article class="card case" tabindex="-1">
    <header>
      <h3 class="eyebrow">"Case {@number}"</h3>
      if @chosen is not none {
        <button
          class="link clear-answer"
          aria-label="Clear my answer to case {@number}"
          on.click={Server.answers.choose(at, none)}
        >
          "Clear my answer"
        </button>
      }
    </header>
    <p class="situation">{case.situation}</p>
    <fieldset class="outcomes" aria-label="Your answer to case {@number}">
      for i, choice in choices_in(case) key i {
        <label class="outcome" class.unsure={choice is :cannot_tell}>
          <Letter choice={choice}/>
          <span>{choice_text(case, choice)}</span>
          <input
            type="radio"
            name="case-{@number}"
            aria-label="{@number}{letter(choice)}: {choice_text(case, choice)}"
            checked={@chosen == choice}
            on.change={Server.answers.choose(at, choice)}
          />
        </label>
      }
    </fieldset>
    <OwnNote at={at} note={own.note}/>
  </article>
}

view OwnNote(at: CaseRef, note: Note) {
  var is_editing = false

  if @is_editing {
    <NoteEditor at={at} note={note} on.close={@is_editing = false}/>
  } else {
    if not note.is_blank() { <p class="note">{note}</p> }
    verb = if note.is_blank() { "Add a note" } else { "Edit your note" }
    <button class="link" aria-label="{verb} on case {at.case + 1}" on.click={@is_editing = true}>
      {verb}
    </button>
  }
}

view NoteEditor(at: CaseRef, note: Note, on.close) {
  var draft = Draft.of(note)

  <form
    edits={edit @draft}
    key={at.case}
    on.submit={
      await Server.answers.explain(at, form)
      on.close()
    }
  >
    <div>
      <textarea
        aria-label="Your note on case {at.case + 1}"
        placeholder="What did you have to assume?"
        value={edit @draft}
        autofocus
      ></textarea>
    </div>
    <div class="row">
      <button class="primary small">"Save note"</button>
      <button type="button" class="ghost small" on.click={on.close()}>"Cancel"</button>
    </div>
  </form>
}
