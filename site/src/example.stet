// A rule that shows a new analyst what a round looks like. Its wording is vague on purpose.
import ../../share/questions { Case, Heading, Intent, Note, Outcome, Situation }
import ../../src/proposals { NewRule, Proposal, ProposedCase }
import ./row_ids

pub fn example_rule() -> NewRule {
  wording = "A claim must be reported within 30 days of the loss. Late claims are rejected unless the customer had a good reason, in which case they go to a handler."
  cases: List<ProposedCase> = [
    case(
      "Mrs Okafor's bicycle is stolen on 1 March. She reports it on 31 March.",
      intended: 0,
      reason: "The day of the loss isn't counted, so 31 March is day 30.",
    ),
    case(
      "A pipe under Mr Lund's floor starts leaking on 2 January. He finds the damage on 20 February, and reports it that day.",
      intended: 0,
      reason: "The 30 days start when the customer discovers the loss.",
    ),
    case(
      "Ms Varga's car is dented on 4 May. She reports it on 20 June, and says that she was in hospital.",
      intended: 2,
      reason: "Only a handler can say whether a reason is good.",
    ),
  ]
  NewRule {
    heading: Heading { title: "Late notice of a claim", area: "Claims" },
    proposal: Proposal { wording, cases },
  }
}

// The example replaces the rows that the form started with, so its own have fresh ids.
fn case(situation: Situation, intended: Int = 0, reason: Note = "") -> ProposedCase {
  outcomes: List<Outcome> = ["Accept it as on time", "Reject it as late", "Send it to a handler"]
  row_ids.as_row(
    row_ids.fresh(),
    Case { situation, outcomes },
    Intent { outcome: intended, reason },
  )
}
