// Proves that no reply or refusal, from either query that reads private rows, depends on anything
// that's hidden from its caller. Nothing calls this code. Add a function for each new such query.
import server/backend { User }
import ./access
import ./rule_page
import ./rulebook
import ./state { RoundKey, State }

// Whether two states differ only in what's hidden from this user.
pub spec fn look_alike(user_id: Str, db: State, other: State) -> Bool {
  identical(other, State { ..db, intentions: other.intentions, sheets: other.sheets })
    and db.is_sound()
    and other.is_sound()
    and every key: RoundKey { looks_the_same(user_id, db, other, key) }
}

// All that a person may know of a round's private rows: who has answered how many cases, their own
// sheet, what they themselves intend, and everything once it's revealed to them. This doesn't ask
// access.stet who that is, or a mistake there would change the rule along with the code.
spec fn looks_the_same(user_id: Str, db: State, other: State, key: RoundKey) -> Bool {
  rule = db.rulebook.row(key.0) else return true
  is_revealed = db.closings.row(key) is not none
    and (rule.analyst_id == user_id or db.closings.row((key.0, rule.latest_round)) is not none)
  knows_intents = is_revealed or db.rounds.row(key)?.analyst_id == user_id
  access.turnout(db, key) == access.turnout(other, key)
    and identical(db.sheet_of(key, user_id), other.sheet_of(key, user_id))
    and (if knows_intents { db.intents_in(key) == other.intents_in(key) })
    and (if is_revealed { identical(db.sheets_in(key), other.sheets_in(key)) })
}

type Outcome<T, E> = replied(T) | refused(E)

fn outcome<T, E>(query: fn() -> T fails E) -> Outcome<T, E> {
  :replied(query() catch refusal { return :refused(refusal) })
}

pub fn rule_page_keeps_secrets(
  user: User,
  db: State,
  other: State,
  id: Text,
  number: Int?,
) -> ProofOnly<Bool> fails nothing {
  claim result

  one = outcome(() => rule_page.show(user, db, id, number))
  two = outcome(() => rule_page.show(user, other, id, number))
  spec key = (copy id, number else db.rulebook.row(id)?.latest_round else 0)
  if outcome(() => access.viewer(user)) is :replied(viewer) {
    prove if look_alike(user.id, db, other) and one is :replied(_) and two is :replied(_) {
      identical(one, two)
    } by {
      rule_page.parts_look_alike(viewer, db, other, key)
    }
  }

  proof_only(if look_alike(user.id, db, other) { identical(one, two) })
}

pub fn overview_keeps_secrets(user: User, db: State, other: State) -> ProofOnly<Bool>
    fails nothing {
  claim result

  one = outcome(() => rulebook.overview(user, db))
  two = outcome(() => rulebook.overview(user, other))
  proof_only(if look_alike(user.id, db, other) { identical(one, two) })
}
