// Whether a round's cases agree with one another.
import ../share/likeness
import ../share/questions { Case, Intent }

// Returns the positions of the first two cases that contradict each other.
pub fn first(cases: [Case], intents: [Intent]) -> (Int, Int)? {
  require intents.size == cases.size

  // The harm to avoid is a wording that's barred because a reader gave one situation one answer.
  claim (result is none) == every one in 0..cases.size {
    every other in 0..cases.size {
      not traps(cases[one], intents[one], cases[other], intents[other])
    }
  }

  meanings = List.filled_by(cases.size, i => meaning_of(cases[i], intents[i]))
  for one in 0..cases.size {
    invariant every done in 0..one {
      every other in done + 1..cases.size { not meanings[done].contradicts(meanings[other]) }
    }

    for other in one + 1..cases.size {
      invariant every done in one + 1..other { not meanings[one].contradicts(meanings[done]) }

      if meanings[one].contradicts(meanings[other]) { return (one, other) }
    }
  }

  none
}

// Whether a reader can match the analyst in one case, choose the same where its situation is
// repeated, and have misread that.
spec fn traps(case: Case, intent: Intent, repeat: Case, repeat_intent: Intent) -> Bool {
  right = case.outcomes.get(intent.outcome) else return false
  right_next = repeat.outcomes.get(repeat_intent.outcome) else return false
  likeness.key(repeat.situation) == likeness.key(case.situation) and any choice in repeat.outcomes {
    likeness.key(choice) == likeness.key(right) and likeness.key(choice) != likeness.key(right_next)
  }
}

// A case as `likeness.key`s. If nothing is intended, `State.invariants` refuses the round.
data Meaning { situation: Text, offered: List<Text>, intended: Text? }

fn meaning_of(case: Case, intent: Intent) -> Meaning {
  offered = case.outcomes.map(outcome => likeness.key(outcome))
  Meaning {
    situation: likeness.key(case.situation),
    intended: offered.get(intent.outcome),
    offered,
  }
}

fn Meaning.contradicts(self, other: Meaning) -> Bool {
  own = @intended else return false
  theirs = other.intended else return false
  @situation == other.situation
    and own != theirs
    and (@offered.has(theirs) or other.offered.has(own))
}
