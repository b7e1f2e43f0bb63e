// The ids of an editor's rows. They aren't saved, but a draft tells its rows apart by them. So no
// two of a form's cases may ever have the same id, and nor may any two of its outcomes, even if
// they're in different cases or one has been removed. A case and an outcome may share one.
//
// A case that a form starts with has its position as its id. That's the same at every visit, as it
// has to be for a stored draft to come straight back. Any row that comes later takes `fresh`.
import ../../share/questions { Case, Intent, max_outcomes }
import ../../src/proposals { ProposedCase, ProposedOutcome }

pub fn fresh() -> Int { Random.below(1 << 50) }

// The id of an outcome that comes with its case.
pub fn of_outcome(case_id: Int, position: Int) -> Int { case_id * max_outcomes + position }

// Returns a case that's already written, as a row with this id.
pub fn as_row(id: Int, case: Case, intent: Intent) -> ProposedCase {
  ProposedCase {
    id,
    situation: case.situation,
    outcomes: List.filled_by(case.outcomes.size, i => ProposedOutcome {
      id: of_outcome(id, i),
      text: case.outcomes[i],
    }),
    intended: of_outcome(id, intent.outcome),
    reason: intent.reason,
  }
}
