// All that a rule's screen shows. It's one query, so that its parts always agree.
import server/backend { User }
import ../share/questions { Case, Heading, Intent }
import ./access
import ./account
import ./state { RoundKey, State }

pub data ShownRound { number: Int, wording: Text, cases: List<Case>, opened_at: Moment }

// What this viewer gets of the round. While it's open, only its analyst has the intentions.
pub type Stage = watching(List<Intent>?)

pub data RulePage { id: Text, heading: Heading, analyst: Text, round: ShownRound, stage: Stage }

// Shows the latest round, unless `number` asks for another.
export query show(user: User, db: State, id: Text, number: Int?) -> RulePage {
  viewer = access.viewer(user)
  rule = access.rule(db, viewer, id)
  key: RoundKey = (copy id, number else rule.latest_round)
  round = access.round(db, viewer, key)
  RulePage {
    id,
    heading: rule.heading,
    analyst: account.name_of(db, rule.analyst_id),
    round: ShownRound {
      number: key.1,
      wording: round.wording,
      cases: round.cases,
      opened_at: round.opened_at,
    },
    stage: :watching(access.intentions(db, viewer, key)),
  }
}
