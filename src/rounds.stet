// What an analyst does: she posts a rule, which opens its first round. She closes that, and may
// then reword the rule and open another.
import calls
import server/backend { Tx }
import server/members { Members }
import server/private_rows { Private }
import ../share/questions { no_new_case_text }
import ../share/reading { ReaderRole }
import ../share/roles
import ./access
import ./contradictions
import ./due_dates
import ./proposals { NewRule, Proposal }
import ./roster
import ./round_mail
import ./state { Closing, Round, RoundKey, Rule, State }

// Returns the new rule's id.
export mutation post(edit db: State, edit tx: Tx, rule: NewRule) -> Text {
  claim if succeeds { asks(db, (copy result, 1), rule.proposal) }
  claim if succeeds and (old db).is_sound() {
    names(db, old tx.members, (copy result, 1), rule.proposal.readers)
  }

  access.check_may_post(access.actor(tx))
  id = tx.new_id()
  db.rulebook.insert(id, Rule { heading: rule.heading, analyst_id: tx.user_id, latest_round: 1 })
  open_round(edit db, edit tx, (copy id, 1), rule.proposal)
  id
}

// It takes the round's number, so that a screen that's out of date can't close a later one.
export mutation close(edit db: State, edit tx: Tx, id: Text, number: Int) {
  spec role = roles.with_rank(old tx.role)
  spec is_own = (old db).rulebook.row(id)?.analyst_id == old tx.user_id

  // No refusal depends on the answers, so nobody can learn how a round is going and leave it open.
  claim if (old db).is_sound() {
    succeeds
      == ((role is :admin or (role is :analyst and is_own))
        and (old db).rounds.row((id, number)) is not none
        and (old db).closings.row((id, number)) is none)
  }

  claim if fails {
    State.verdict_on never called
  } else {
    db.closings.row((id, number)) is not none
  }

  actor = access.actor(tx)
  key: RoundKey = (copy id, number)
  _ = access.rule_to_change(db, actor, id, :close)
  _ = access.round(db, actor, key)
  if db.closings.has(key) { fail calls.invalid("This round has already been closed.") }
  closing = Closing { verdict: db.verdict_on(key), closed_by: tx.user_id, closed_at: tx.now }
  db.closings.insert(key, closing)
  round_mail.tell(edit tx, key, db.awaited_readers(key), :closed)
}

// `after` is the round whose results she was looking at.
export mutation reword(edit db: State, edit tx: Tx, id: Text, after: Int, proposal: Proposal) {
  claim if succeeds { asks(db, (copy id, after + 1), proposal) }
  claim if succeeds and (old db).is_sound() {
    names(db, old tx.members, (copy id, after + 1), proposal.readers)
  }

  var rule = access.rule_to_change(db, access.actor(tx), id, :reword)
  if after != rule.latest_round {
    fail calls.invalid("Another round has been opened meanwhile.")
  }

  db.check_between_rounds(id, rule)
  if rule.is_archived {
    fail calls.invalid("Restore this rule from the archive first.")
  }

  rule.latest_round += 1
  open_round(edit db, edit tx, (copy id, rule.latest_round), proposal)
  db.rulebook.put(id, rule)
}

// Whether the round is saved as she proposed it.
spec fn asks(db: State, key: RoundKey, proposal: Proposal) -> Bool {
  round = db.rounds.row(key) else return false
  intents = db.intents_in(key) else return false
  round.wording == proposal.wording
    and db.due_dates.row(key) == proposal.due
    and round.cases.size == proposal.cases.size
    and intents.size == proposal.cases.size
    and every i, proposed in proposal.cases { proposed.is_saved_as(round.cases[i], intents[i]) }
}

// Whether the round waits for just the readers whom she named, and she could name them.
spec fn names(db: State, accounts: Members, key: RoundKey, ids: [Text]) -> Bool {
  if ids.is_empty() { return db.rosters.row(key) is none }
  (every id: Text { db.waits_for(key, id) == ids.has(id) })
    and (every id in ids {
      any role: ReaderRole { roster.can_read_as(accounts, id, role) }
    })
    and every role: ReaderRole {
      any id in ids { roster.can_read_as(accounts, id, role) }
    }
}

// This has all that a new round has to pass, in the order that the analyst is told of it.
fn open_round(edit db: State, edit tx: Tx, key: RoundKey, proposal: Proposal) {
  claim if succeeds { asks(db, key, proposal) }

  if db.round_that_misread(key.0, proposal.wording) is some(number) {
    fail calls.invalid(
      "This wording was misread in round {number}. Reword it before you ask again.",
      field: "wording",
    )
  }

  (cases, intents) = proposal.split()
  if contradictions.first(cases, intents) is some((one, other)) {
    fail calls.invalid(
      "Cases {one + 1} and {other + 1} have the same situation, but intend different outcomes."
    )
  }

  if db.first_reversal(key.0, proposal.wording, cases, intents) is some(found) {
    fail calls.invalid(
      "Case {found.case + 1} was answered differently under this wording in round {found.round}. Reword the rule if you now mean something else."
    )
  }

  if not db.has_new_case(key.0, cases) { fail calls.invalid(no_new_case_text) }
  if not proposal.readers.is_empty() {
    db.rosters.insert(key, roster.first_roster(tx.members, proposal.readers))
  }

  due_dates.save(edit db, tx, key, proposal.due)
  round = Round { wording: proposal.wording, cases, analyst_id: tx.user_id, opened_at: tx.now }
  db.rounds.insert(key, round)
  db.intentions.insert(key, Private(tx.user_id, intents))
  round_mail.tell(edit tx, key, db.awaited_readers(key), :named)
}
