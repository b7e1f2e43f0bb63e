// A case as it's compared with others, in its own round and in earlier ones.
import ../share/likeness
import ../share/questions { Case, Intent }

// Each text is a `likeness.key`. `intended` is none if the intent isn't one of the case's outcomes,
// which no request gets past `Proposal.split`.
pub data Meaning { situation: Text, offered: List<Text>, intended: Text? }

pub fn meaning_of(case: Case, intent: Intent) -> Meaning {
  offered = case.outcomes.map(outcome => likeness.key(outcome))
  Meaning {
    situation: likeness.key(case.situation),
    intended: offered.get(intent.outcome),
    offered,
  }
}
