// The fields in which an analyst writes a round.
import editing { Draft }
import icons { Icon }
import ../../share/questions { max_cases, max_outcomes, min_outcomes }
import ../../src/proposals { Proposal, ProposedCase }
import ./layout { Field }
import ./lettering { Letter, letter }
import ./row_ids

pub view WordingField(edit proposal: Draft<Proposal>) {
  <div>
    <label>
      "Wording"
      <textarea class="wording" rows="5" value={edit @proposal.wording} required></textarea>
    </label>
  </div>
}

// `history` is drawn at the top of each case, and is given its id and its situation.
pub view CaseList(edit proposal: Draft<Proposal>, history: view(Int, Text)) {
  for i, case in @proposal.cases {
    <CaseFields
      number={i + 1}
      case={edit @proposal.cases[i]}
      may_remove={@proposal.cases.size > 1}
      on.remove={_ = @proposal.cases.remove(i)}
    >
      if case.id.value() is some(id) { history(id, copy case.situation.text()) }
    </CaseFields>
  }
  if @proposal.cases.size < max_cases {
    <button type="button" class="add-case" on.click={add_case(edit @proposal, row_ids.fresh())}>
      <Icon name={icons.plus}/>
      "Add a case"
    </button>
  }
}

// A rule's cases usually have the same outcomes, so a new one starts with the last one's.
pub fn add_case(edit proposal: Draft<Proposal>, id: Int) {
  texts: List<Text> =
    proposal.cases.last()?.outcomes.map(outcome => copy outcome.text.text()) else ["", ""]
  edit case = proposal.cases.add()
  case.id.set(id)
  for i, text in texts {
    edit outcome = case.outcomes.add()
    outcome.id.set(row_ids.of_outcome(id, i))
    editing.enter(edit outcome.text, text)
  }
}

view CaseFields(
  number: Int,
  edit case: Draft<ProposedCase>,
  may_remove: Bool,
  on.remove,
  children: view(),
) {
  <article class="card case" aria-label="Case {number}">
    <header>
      <h3 class="eyebrow">"Case {number}"</h3>
      if may_remove {
        <button
          type="button"
          class="ghost small"
          aria-label="Remove case {number}"
          on.click={on.remove()}
        >
          "Remove"
        </button>
      }
    </header>
    children()
    <div>
      <textarea
        aria-label="Situation in case {number}"
        placeholder="What happened? Invent the names, dates and amounts."
        value={edit @case.situation}
        required
      ></textarea>
    </div>
    <OutcomeFields number={number} case={edit @case}/>
    <Field
      label="Your reason, if you'd like it shown with the results"
      aria-label="Reason in case {number}"
      value={edit @case.reason}
    />
  </article>
}

view OutcomeFields(number: Int, edit case: Draft<ProposedCase>) {
  <p class="muted">"List what could happen, and mark the outcome that you intend."</p>
  for i, outcome in @case.outcomes {
    name = "{number}{letter(:outcome(i))}"
    <div class="outcome-field">
      <Letter choice={:outcome(i)}/>
      <div>
        <input aria-label="Outcome {name}" value={edit @case.outcomes[i].text} required/>
      </div>
      <label>
        <input
          type="radio"
          aria-label="Intend {name}"
          value={outcome.id.value() else 0}
          checked={edit @case.intended}
        />
        "Intended"
      </label>
      <button
        type="button"
        class="ghost icon small"
        aria-label="Remove outcome {name}"
        disabled={@case.outcomes.size <= min_outcomes}
        on.click={_ = @case.outcomes.remove(i)}
      >
        <Icon name={icons.x}/>
      </button>
    </div>
  }
  if @case.outcomes.size < max_outcomes {
    <button
      type="button"
      class="link"
      aria-label="Add an outcome to case {number}"
      on.click={@case.outcomes.add().id.set(row_ids.fresh())}
    >
      "Add an outcome"
    </button>
  }
}
