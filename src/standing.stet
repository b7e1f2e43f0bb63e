// Where a round stands, worked out from the saved rows.
part of state

pub fn State.status(self, key: RoundKey) -> Status {
  claim @stands_at(key, result)

  match @closings.get(key)?.verdict {
    none => :open
    some(:understood) => :understood
    some(:misread) => :misread
    some(:too_few_answers) => :too_few_answers
  }
}

// Returns the status of each of a rule's rounds, in order.
pub fn State.statuses(self, id: Str) -> List<Status> {
  claim if @is_sound() and @rulebook.row(id) is some(rule) {
    result.size == rule.latest_round
      and every i, status in result { @stands_at((id, i + 1), status) }
  }

  keys = @rounds.all().under(id).keys()
  prove if @is_sound() and @rulebook.row(id) is some(rule) {
    keys.size == rule.latest_round and every i, key in keys { key.0 == id and key.1 == i + 1 }
  } by {
    @rounds_count_up(id, keys)
  }

  keys.map(key => @status(key))
}

pub fn State.check_between_rounds(self, id: Str, rule: Rule) {
  if not @closings.has((id, rule.latest_round)) {
    fail calls.invalid("Close the open round first.")
  }
}

pub fn State.awaited_readers(self, key: RoundKey) -> List<Text> {
  claim every id: Text { result.has(id) == @waits_for(key, id) }

  roster = @rosters.get(key) else return []
  roster.readers.keys().filter(id => roster.awaits(id))
}

fn State.is_anyone_missing(self, key: RoundKey, case_count: Size) -> Bool {
  claim result == not @named_have_answered(key, case_count)

  @awaited_readers(key).any(id => {
    stored = @sheets.get((copy key.0, key.1, copy id)) else return true
    not unlock(stored).reading.is_complete(case_count)
  })
}

// Judges a round by its answers so far. That would give them away, so main.stet lets only the
// closing of a round ask.
pub fn State.verdict_on(self, key: RoundKey) -> Verdict {
  claim @intents_in(key) is some(intents)
    and result == judging.verdict(
      intents.map(intent => intent.outcome),
      @readings_in(key),
      not @named_have_answered(key, intents.size),
    )
  claim if @rounds.row(key) is not none and @has_sound_rounds() and @has_sound_sheets() {
    (result is :understood) == @is_read_alike(key)
  }

  intents = unlock(@intentions.get(key) else panic("a round is saved with its intentions"))
  intended = intents.map(intent => intent.outcome)
  readings = @locked_sheets(key).map(stored => unlock(stored).reading)
  is_anyone_missing = @is_anyone_missing(key, intended.size)
  prove identical(readings, @readings_in(key))
  prove if @rounds.row(key) is not none and @has_sound_rounds() and @has_sound_sheets() {
    (judging.verdict(intended, readings, is_anyone_missing) is :understood) == @is_read_alike(key)
  } by {
    @finishers_agree(key, :developer, intended.size)
    @finishers_agree(key, :tester, intended.size)
    @matches_agree(key, intended)
  }

  judging.verdict(intended, readings, is_anyone_missing)
}
