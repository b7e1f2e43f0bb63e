// The proofs go by an outcome's position, and so trust that no two of a case's choices look alike.
import ./helpers { retyped, sample_rule }

// Returns whether a case may offer these outcomes.
fn may_offer(texts: [Str]) -> Bool {
  var proposal = sample_rule().proposal
  proposal.cases[0].outcomes =
    List.filled_by(texts.size, id => ProposedOutcome { id, text: texts[id] })
  _ = proposal.split() catch _ { return false }
  true
}

test "no choice can be offered twice, however it's typed" (one: List<u8>, other: List<u8>) {
  twin = retyped(each("Pay half", "Refer to André", `"Don't" pay`, "The wording doesn't say"), one)
  expect not may_offer([
    retyped("Pay half", other),
    "Refer to André",
    retyped(`"Don't" pay`, other),
    twin,
  ])
}

test "outcomes that read differently can be offered together" (one: List<u8>, other: List<u8>) {
  different = each("Pay 1.0", "Pay -10", "Pay 1 0", "The wording doesn't say 10")
  expect may_offer([retyped("Pay 10", one), retyped(different, other)])
}
