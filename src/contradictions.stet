// Whether a round's cases agree with one another. `rounds.open_round` lists all that a new round
// has to pass.
import ../share/likeness
import ../share/questions { Case, Intent }
import ./meaning { Meaning, meaning_of }

// Returns the positions of the first two cases that contradict each other.
pub fn first(cases: [Case], intents: [Intent]) -> (Int, Int)? {
  require intents.size == cases.size

  // The harm to avoid is a wording that's barred because a reader gave one situation one answer.
  claim (result is none) == every one in 0..cases.size {
    every other in 0..cases.size {
      not traps(cases[one], intents[one], cases[other], intents[other])
    }
  }

  meanings = List.filled_by(cases.size, i => meaning_of(cases[i], intents[i]))
  for one in 0..cases.size {
    invariant every done in 0..one {
      every other in done + 1..cases.size { not contradict(meanings[done], meanings[other]) }
    }

    for other in one + 1..cases.size {
      invariant every done in one + 1..other { not contradict(meanings[one], meanings[done]) }

      if contradict(meanings[one], meanings[other]) { return (one, other) }
    }
  }

  none
}

// Whether a reader can match the analyst in one case, choose the same where its situation is
// repeated, and have misread that.
spec fn traps(case: Case, intent: Intent, repeat: Case, repeat_intent: Intent) -> Bool {
  right = case.outcomes.get(intent.outcome) else return false
  right_next = repeat.outcomes.get(repeat_intent.outcome) else return false
  likeness.key(repeat.situation) == likeness.key(case.situation) and any choice in repeat.outcomes {
    likeness.key(choice) == likeness.key(right) and likeness.key(choice) != likeness.key(right_next)
  }
}

fn contradict(one: Meaning, other: Meaning) -> Bool {
  own = one.intended else return false
  theirs = other.intended else return false
  one.situation == other.situation
    and own != theirs
    and (one.offered.has(theirs) or other.offered.has(own))
}
