// How the saved rows fit together. No route can make this false, and a build doesn't start on rows
// of which it's false. So the claims on the queries can rest on it.
part of state

pub spec fn State.is_sound(self) -> Bool {
  @has_sound_rules()
    and @has_sound_rounds()
    and @has_sound_sheets()
    and @has_sound_closings()
    and @has_sound_rosters()
}

pub proof fn new_state_is_sound() { claim State {}.is_sound() }

spec fn State.has_sound_rules(self) -> Bool {
  every id: Text {
    if @rulebook.row(id) is some(rule) { @rounds.row((id, rule.latest_round)) is not none }
  }
}

spec fn State.has_sound_rounds(self) -> Bool {
  every key: RoundKey {
    if @rounds.row(key) is some(round) { @is_in_turn(key) and @has_intents_for(key, round) }
  }
}

spec fn State.has_sound_sheets(self) -> Bool {
  every key: (Text, Int, Text) {
    if @sheets.row(key) is some(stored) { @is_filed_right(key, stored) }
  }
}

// A closed round's verdict is true of its rows for ever after, and not just when it's given.
spec fn State.has_sound_closings(self) -> Bool {
  every key: RoundKey {
    if @closings.row(key) is some(closing) {
      @rounds.row(key) is not none and (closing.verdict is :understood) == @is_read_alike(key)
    }
  }
}

spec fn State.has_sound_rosters(self) -> Bool {
  every key: RoundKey {
    if @rosters.row(key) is not none { @rounds.row(key) is not none }
  }
}

// A rule's rounds are numbered from 1 to its latest, and each follows one that has closed.
spec fn State.is_in_turn(self, key: RoundKey) -> Bool {
  (id, number) = key
  @rulebook.row(id) is some(rule)
    and 1 <= number <= rule.latest_round
    and (number == 1 or @closings.row((id, number - 1)) is not none)
}

// Whoever opened a round intends one of the outcomes of each of its cases.
spec fn State.has_intents_for(self, key: RoundKey, round: Round) -> Bool {
  @intentions.row(key) is some(stored)
    and stored.owner == round.analyst_id
    and unlock(stored).size == round.cases.size
    and every case, intent in unlock(stored) {
      0 <= intent.outcome < round.cases[case].outcomes.size
    }
}

// A sheet is filed under its owner, and answers only what its round asks.
spec fn State.is_filed_right(self, key: (Text, Int, Text), stored: Private<Sheet>) -> Bool {
  stored.owner == key.2
    and @rounds.row((key.0, key.1)) is some(round)
    and every case, choice in unlock(stored).reading.choices { round.offers(case, choice) }
}

pub spec fn Round.offers(self, case: Int, choice: Choice) -> Bool {
  0 <= case < @cases.size
    and if choice is :outcome(position) { 0 <= position < @cases[case].outcomes.size }
}

// ## Testing all the rows, at a start

fn State.passes_audit(self) -> Bool {
  claim result == @is_sound()

  @audit_rules() and @audit_rounds() and @audit_sheets() and @audit_closings() and @audit_rosters()
}

fn State.audit_rules(self) -> Bool {
  claim result == @has_sound_rules()

  for row in @rulebook.all() {
    if not @rounds.has((row.key(), row.value().latest_round)) { return false }
  }

  true
}

fn State.audit_rounds(self) -> Bool {
  claim result == @has_sound_rounds()

  for row in @rounds.all() {
    if not @audit_round(row.key(), row.value()) { return false }
  }

  true
}

fn State.audit_round(self, key: RoundKey, round: Round) -> Bool {
  claim result == (@is_in_turn(key) and @has_intents_for(key, round))

  (id, number) = key
  rule = @rulebook.get(id) else return false
  if not (1 <= number <= rule.latest_round) { return false }
  if number > 1 and not @closings.has((id, number - 1)) { return false }
  stored = @intentions.get(key) else return false
  intents = unlock(stored)
  if stored.owner != round.analyst_id or intents.size != round.cases.size { return false }
  for case, intent in intents {
    if not (0 <= intent.outcome < round.cases[case].outcomes.size) { return false }
  }

  true
}

fn State.audit_sheets(self) -> Bool {
  claim result == @has_sound_sheets()

  for row in @sheets.all() {
    if not @audit_sheet(row.key(), row.value()) { return false }
  }

  true
}

fn State.audit_sheet(self, key: (Text, Int, Text), stored: Private<Sheet>) -> Bool {
  claim result == @is_filed_right(key, stored)

  round = @rounds.get((key.0, key.1)) else return false
  stored.owner == key.2 and unlock(stored).reading.choices.all((case, choice) => {
    asked = round.cases.get(case) else return false
    if choice is :outcome(position) { 0 <= position < asked.outcomes.size } else { true }
  })
}

fn State.audit_closings(self) -> Bool {
  proved require @has_sound_rounds() and @has_sound_sheets()
  claim result == @has_sound_closings()

  for row in @closings.all() {
    if not @rounds.has(row.key()) { return false }
    is_understood = row.value().verdict is :understood
    if is_understood != (@verdict_on(row.key()) is :understood) { return false }
  }

  true
}

fn State.audit_rosters(self) -> Bool {
  claim result == @has_sound_rosters()

  for row in @rosters.all() {
    if not @rounds.has(row.key()) { return false }
  }

  true
}
