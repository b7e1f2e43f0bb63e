// The test of each rule in `State.rules`, in the same order. Each compares the State before a
// change with the one after it.
import time
import server/private_rows
import server/saved_state { Tx }
import ../share/questions { Intent }
import ../share/roles
import ../share/roles { Role }
import ./contradictions
import ./state { Round, RoundKey, Rule, State, unlock }

// ## People and rules

pub fn names_are_their_owners(before: State, after: State, tx: Tx) -> Bool {
  after.names.all_changes(before.names, (member_id, _, _) => member_id == tx.user_id)
    or tx.role >= Role.admin.rank
}

pub fn rules_are_their_analysts(before: State, after: State, tx: Tx) -> Bool {
  role = roles.with_rank(tx.role)
  after.rulebook.all_changes(before.rulebook, (id, old_rule, new_rule) => {
    rule = new_rule else return false
    previous = old_rule else rule
    is_own = rule.analyst_id == tx.user_id and previous.analyst_id == tx.user_id
    is_handed_over = rule == Rule { ..previous, analyst_id: rule.analyst_id }
      and before.closings.has((id, previous.latest_round))
    (is_own and role.writes_rules()) or (is_handed_over and role is :admin)
  })
}

// ## Opening a round

// A round arrives with its intended outcomes, as its rule's next, and a rule has no other way to
// move on.
pub fn rounds_open_in_turn(before: State, after: State, tx: Tx) -> Bool {
  are_next = after.rounds.all_changes(before.rounds, ((id, number), _, round) => {
    round?.analyst_id == tx.user_id
      and after.intentions.get((id, number))?.owner == tx.user_id
      and after.rulebook.get(id)?.latest_round == number
      and number - 1 == (before.rulebook.get(id)?.latest_round else 0)
      and (number == 1 or before.closings.has((id, number - 1)))
  })

  are_next and after.rulebook.all_changes(before.rulebook, (id, old_rule, new_rule) => {
    latest = new_rule?.latest_round else return false
    old_rule?.latest_round == latest
      or (after.rounds.has((id, latest)) and not before.rounds.has((id, latest)))
  })
}

pub fn questions_are_fixed(before: State, after: State) -> Bool {
  after.rounds.all_old_rows(before.rounds, _ => false)
    and after.intentions.all_old_rows(before.intentions, _ => false)
}

pub fn misread_wordings_stay_out(before: State, after: State) -> Bool {
  after.rounds.all_changes(before.rounds, ((id, _), _, new_round) => {
    new_round is some(round) and before.round_that_misread(id, round.wording) is none
  })
}

// This and the next two aren't invariants, since older builds saved rounds that break them.
pub fn cases_are_consistent(before: State, after: State) -> Bool {
  after.rounds.all_changes(before.rounds, (key, _, new_round) => {
    new_round is some(round)
      and intents_for(after, key, round) is some(intents)
      and contradictions.first(round.cases, intents) is none
  })
}

pub fn wordings_keep_their_meaning(before: State, after: State) -> Bool {
  after.rounds.all_changes(before.rounds, (key, _, new_round) => {
    new_round is some(round)
      and intents_for(after, key, round) is some(intents)
      and before.first_reversal(key.0, round.wording, round.cases, intents) is none
  })
}

pub fn rounds_ask_anew(before: State, after: State) -> Bool {
  after.rounds.all_changes(before.rounds, ((id, _), _, new_round) => {
    new_round is some(round) and before.has_new_case(id, round.cases)
  })
}

// Returns none unless there's one for each of the round's cases.
fn intents_for(db: State, key: RoundKey, round: Round) -> List<Intent>? {
  intents = unlock(try db.intentions.get(key))
  if intents.size == round.cases.size { intents } else { none }
}

// ## While it's open

// A roster arrives with its round or not at all, and nobody is ever taken off it.
pub fn rosters_are_their_analysts(before: State, after: State, tx: Tx) -> Bool {
  after.rosters.all_changes(before.rosters, (key, old_roster, new_roster) => {
    roster = new_roster else return false
    is_in_charge(before, after, tx, key) and match old_roster {
      none => not before.rounds.has(key)
      some(was) => was.readers.all((id, _) => roster.readers.has(id))
    }
  })
}

pub fn due_dates_are_their_analysts(before: State, after: State, tx: Tx) -> Bool {
  after.due_dates.all_changes(before.due_dates, (key, _, new_due) => {
    if new_due is some(day) and day < time.date(tx.now) { return false }
    is_in_charge(before, after, tx, key)
  })
}

// Whether the caller is the rule's analyst, and the round is open or is just opening.
fn is_in_charge(before: State, after: State, tx: Tx, key: RoundKey) -> Bool {
  roles.with_rank(tx.role).writes_rules()
    and after.rulebook.get(key.0)?.analyst_id == tx.user_id
    and after.rounds.has(key)
    and not (before.rounds.has(key) and before.closings.has(key))
}

// The verdict goes by a sheet's role, so that has to be one in which its reader gave an answer.
pub fn sheets_are_their_readers(before: State, after: State, tx: Tx) -> Bool {
  after.sheets.all_changes(before.sheets, ((id, number, reader_id), old_row, new_row) => {
    row = new_row else return false
    round = before.rounds.get((id, number)) else return false
    role_now = roles.with_rank(tx.role).as_reader() else return false
    reader = private_rows.read_as(tx.user_id)
    sheet = row.read(reader) else return false
    is_in_role = if old_row?.read(reader) is some(was) and was.has_ever_answered() {
      sheet.has_ever_answered() and sheet.reading.role == was.reading.role
    } else {
      sheet.reading.role == role_now
    }

    reader_id == tx.user_id and round.analyst_id != tx.user_id and is_in_role
  })
}

pub fn answers_are_in_time(before: State, after: State) -> Bool {
  after.sheets.all_changes(before.sheets, ((id, number, _), _, _) => {
    not before.closings.has((id, number))
  })
}

// ## Closing it

pub fn closings_are_allowed(before: State, after: State, tx: Tx) -> Bool {
  role = roles.with_rank(tx.role)
  after.closings.all_changes(before.closings, ((id, number), old_closing, closing) => {
    is_own = before.rulebook.get(id)?.analyst_id == tx.user_id
    old_closing is none
      and closing?.closed_by == tx.user_id
      and before.rounds.has((id, number))
      and (role is :admin or (role is :analyst and is_own))
  })
}

pub fn verdicts_are_earned(before: State, after: State) -> Bool {
  after.closings.all_changes(before.closings, (key, _, closing) => {
    closing?.verdict == after.verdict_on(key)
  })
}
