// What the saved rows say, in the words that claims use. None of this is ever run, so a slip in the
// code can't change it too.
part of state

pub spec fn is_in(round: RoundKey, sheet: (Text, Int, Text)) -> Bool {
  sheet.0 == round.0 and sheet.1 == round.1
}

// All of this round's sheets and no others, each once.
pub spec fn State.sheets_in(self, key: RoundKey) -> [Private<Sheet>] {
  @sheets.entries().filter(row => is_in(key, row.0)).map(row => copy row.1)
}

spec fn State.readings_in(self, key: RoundKey) -> [Reading] {
  @sheets_in(key).map(stored => unlock(stored).reading)
}

pub spec fn State.sheet_of(self, key: RoundKey, reader_id: Str) -> Sheet? {
  unlock(try @sheets.row((key.0, key.1, reader_id)))
}

pub spec fn State.intents_in(self, key: RoundKey) -> List<Intent>? {
  unlock(try @intentions.row(key))
}

// Every answer that was given to one of a round's cases.
pub spec fn State.votes_in(self, key: RoundKey, case: Int) -> [Vote] {
  @sheets_in(key).filter_map(stored => vote_on(stored, case))
}

pub spec fn vote_on(stored: Private<Sheet>, case: Int) -> Vote? {
  reading = unlock(stored).reading
  Vote { role: reading.role, choice: try reading.choices.get(case) }
}

// Whether this is where the round stands.
pub spec fn State.stands_at(self, key: RoundKey, status: Status) -> Bool {
  match status {
    :open => @closings.row(key) is none
    :understood => @closings.row(key)?.verdict == some(:understood)
    :misread => @closings.row(key)?.verdict == some(:misread)
    :too_few_answers => @closings.row(key)?.verdict == some(:too_few_answers)
  }
}

// The brief's test of understanding, word for word: at least one developer and one tester answered
// every case, and all answers match the analyst's.
pub spec fn State.is_read_alike(self, key: RoundKey) -> Bool {
  @has_finisher(key, :developer) and @has_finisher(key, :tester) and @has_only_matches(key)
}

spec fn State.has_finisher(self, key: RoundKey, role: ReaderRole) -> Bool {
  @rounds.row(key) is some(round) and any reader_id: Text {
    @sheets.row((key.0, key.1, reader_id)) is some(stored)
      and unlock(stored).reading.role == role
      and every case in 0..round.cases.size { unlock(stored).reading.choices.has(case) }
  }
}

spec fn State.has_only_matches(self, key: RoundKey) -> Bool {
  @intents_in(key) is some(intents) and every reader_id: Text {
    if @sheets.row((key.0, key.1, reader_id)) is some(stored) {
      every case, choice in unlock(stored).reading.choices {
        intents.get(case) is some(intent) and choice == :outcome(intent.outcome)
      }
    }
  }
}

// Whether any of the rule's rounds, answered or not, has a case whose situation has this key.
pub spec fn State.has_asked(self, id: Str, situation: Str) -> Bool {
  any number: Int {
    @rounds.row((id, number)) is some(round) and round.asks(situation)
  }
}

spec fn Round.asks(self, situation: Str) -> Bool {
  any case in @cases { likeness.key(case.situation) == situation }
}
