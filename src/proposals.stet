// A round as an analyst fills it in, and how that's split into what readers see and what they
// don't.
import calls
import time
import unicode
import ../share/likeness
import ../share/questions {
  Case, Heading, Intent, Note, Outcome, Situation, Wording, max_cases, max_outcomes, min_outcomes,
}
import ../share/reading { cannot_tell_text }

// The ids only tell the form's rows apart, and aren't saved. site/src/row_ids.stet gives them out.
pub data ProposedOutcome { key id: Int, text: Outcome }

// `intended` is the id of one of the outcomes.
pub data ProposedCase {
  key id: Int,
  situation: Situation,
  outcomes: List<ProposedOutcome>,
  intended: Int?,
  reason: Note = "",
}

// `readers` has the ids of those whom she names. If there are none, everyone is asked.
pub data Proposal {
  wording: Wording,
  cases: List<ProposedCase>,
  readers: List<Text> = [],
  due: time.Date? = none,
}

pub data NewRule { heading: Heading, proposal: Proposal }

// Fails with what the analyst has to mend, if the round can't be asked as it is.
pub fn Proposal.split(self) -> (List<Case>, List<Intent>) {
  claim if succeeds {
    1 <= result.0.size <= max_cases and result.1.size == result.0.size
  }

  // Each case is saved as she wrote it, with the outcome that she picked for that case.
  claim if succeeds {
    result.0.size == @cases.size
      and every i, proposed in @cases { proposed.is_saved_as(result.0[i], result.1[i]) }
  }

  if not (1 <= @cases.size <= max_cases) {
    fail calls.invalid("A round needs from 1 to {max_cases} cases.")
  }

  var cases = List<Case>(), intents = List<Intent>()
  for position, proposed in @cases {
    cases.push(proposed.question(position + 1))
    intents.push(proposed.intent(position + 1))
  }

  (cases, intents)
}

pub spec fn ProposedCase.is_saved_as(self, case: Case, intent: Intent) -> Bool {
  case.situation == @situation
    and case.outcomes == @outcomes.map(outcome => copy outcome.text)
    and @outcomes.get(intent.outcome) is some(picked)
    and picked.id == @intended
    and intent.reason == @reason
}

fn ProposedCase.question(self, number: Int) -> Case {
  outcomes = @outcomes.map(outcome => copy outcome.text)
  if not (min_outcomes <= outcomes.size <= max_outcomes) {
    fail calls.invalid("Case {number} needs from {min_outcomes} to {max_outcomes} outcomes.")
  }

  // Readers who agreed could otherwise be counted as split.
  if Set.of(outcomes.map(text => likeness.key(text))).size < outcomes.size {
    fail calls.invalid("Case {number} has the same outcome twice.")
  }

  if outcomes.any(text => without_punctuation(text) == without_punctuation(cannot_tell_text)) {
    fail calls.invalid(
      "Every case already offers “{cannot_tell_text}”, so take it out of case {number}."
    )
  }

  Case { situation: @situation, outcomes }
}

// Someone who types the built-in choice may drop its apostrophe, or end it with a full stop.
fn without_punctuation(outcome: Str) -> Text {
  unicode.split_where(likeness.key(outcome), char => not unicode.is_word_char(char)).join("")
}

fn ProposedCase.intent(self, number: Int) -> Intent {
  claim if succeeds {
    @outcomes.get(result.outcome)?.id == @intended and @intended is not none
  }

  outcome = @outcomes.find_where(it => it.id == @intended)
    else fail calls.invalid("Choose the outcome that you intend in case {number}.")
  Intent { outcome, reason: @reason }
}
