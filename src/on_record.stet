// What the saved rows say, in the words that claims use. None of this is ever run, so a slip in the
// code can't change it too.
part of state

pub spec fn is_in(round: RoundKey, sheet: (Text, Int, Text)) -> Bool {
  sheet.0 == round.0 and sheet.1 == round.1
}

// All of this round's sheets and no others, each once.
pub spec fn State.sheets_in(self, key: RoundKey) -> [Private<Sheet>] {
  @sheets.entries().filter(row => is_in(key, row.0)).map(row => copy row.1)
}

spec fn State.readings_in(self, key: RoundKey) -> [Reading] {
  @sheets_in(key).map(stored => unlock(stored).reading)
}

pub spec fn State.sheet_of(self, key: RoundKey, reader_id: Str) -> Sheet? {
  unlock(try @sheets.row((key.0, key.1, reader_id)))
}

pub spec fn State.intents_in(self, key: RoundKey) -> List<Intent>? {
  unlock(try @intentions.row(key))
}

// Every answer that was given to one of a round's cases.
pub spec fn State.votes_in(self, key: RoundKey, case: Int) -> [Vote] {
  @sheets_in(key).filter_map(stored => vote_on(stored, case))
}

pub spec fn vote_on(stored: Private<Sheet>, case: Int) -> Vote? {
  reading = unlock(stored).reading
  Vote { role: reading.role, choice: try reading.choices.get(case) }
}

// Whether this reader is named in the round, and hasn't been excused.
pub spec fn State.waits_for(self, key: RoundKey, reader_id: Str) -> Bool {
  @rosters.row(key) is some(roster)
    and roster.readers.get(reader_id) is some(naming)
    and not naming.is_excused
}

// Whether this is where the round stands.
pub spec fn State.stands_at(self, key: RoundKey, status: Status) -> Bool {
  match status {
    :open => @closings.row(key) is none
    :understood => @closings.row(key)?.verdict == some(:understood)
    :misread => @closings.row(key)?.verdict == some(:misread)
    :too_few_answers => @closings.row(key)?.verdict == some(:too_few_answers)
  }
}

// The test of understanding, word for word: at least one developer and one tester answered every
// case, so did every named reader who isn't excused, and all answers match the analyst's.
pub spec fn State.is_read_alike(self, key: RoundKey) -> Bool {
  @has_finisher(key, :developer)
    and @has_finisher(key, :tester)
    and @rounds.row(key) is some(round)
    and @named_have_answered(key, round.cases.size)
    and @has_only_matches(key)
}

pub spec fn State.named_have_answered(self, key: RoundKey, case_count: Int) -> Bool {
  every reader_id: Text {
    if @waits_for(key, reader_id) {
      @sheets.row((key.0, key.1, reader_id)) is some(stored)
        and every case in 0..case_count { unlock(stored).reading.choices.has(case) }
    }
  }
}

spec fn State.has_finisher(self, key: RoundKey, role: ReaderRole) -> Bool {
  @rounds.row(key) is some(round) and any reader_id: Text {
    @sheets.row((key.0, key.1, reader_id)) is some(stored)
      and unlock(stored).reading.role == role
      and every case in 0..round.cases.size { unlock(stored).reading.choices.has(case) }
  }
}

spec fn State.has_only_matches(self, key: RoundKey) -> Bool {
  @intents_in(key) is some(intents) and every reader_id: Text {
    if @sheets.row((key.0, key.1, reader_id)) is some(stored) {
      every case, choice in unlock(stored).reading.choices {
        intents.get(case) is some(intent) and choice == :outcome(intent.outcome)
      }
    }
  }
}

// Whether any of the rule's rounds, answered or not, has a case whose situation has this key.
pub spec fn State.has_asked(self, id: Str, situation: Str) -> Bool {
  any number: Int {
    @rounds.row((id, number)) is some(round) and round.asks(situation)
  }
}

spec fn Round.asks(self, situation: Str) -> Bool {
  any case in @cases { likeness.key(case.situation) == situation }
}

// Whether a reader chose this outcome for the round's case at this position. `outcome` is a
// `likeness.key`.
spec fn State.was_chosen(self, key: RoundKey, position: Int, case: Case, outcome: Str) -> Bool {
  any choice, text in case.outcomes {
    likeness.key(text) == outcome and any reader_id: Text {
      @sheets.row((key.0, key.1, reader_id)) is some(stored)
        and unlock(stored).reading.choices.get(position) == some(:outcome(choice))
    }
  }
}

// Whether a reader of this round chose this outcome for this situation. Both are `likeness.key`s.
spec fn State.has_answer(self, key: RoundKey, situation: Str, outcome: Str) -> Bool {
  @rounds.row(key) is some(round) and any position, case in round.cases {
    likeness.key(case.situation) == situation and @was_chosen(key, position, case, outcome)
  }
}

spec fn State.has_closed_under(self, key: RoundKey, wording: Str) -> Bool {
  @closings.row(key) is not none
    and @rounds.row(key) is some(round)
    and wording_key(round.wording) == wording_key(wording)
}

// Whether the case offers what a reader chose for its situation in this earlier round, under the
// same wording, while something else is intended.
pub spec fn State.goes_against(
  self,
  earlier: RoundKey,
  wording: Str,
  case: Case,
  intent: Intent,
) -> Bool {
  intended = case.outcomes.get(intent.outcome) else return false
  @has_closed_under(earlier, wording) and any offered in case.outcomes {
    @has_answer(earlier, likeness.key(case.situation), likeness.key(offered))
      and likeness.key(offered) != likeness.key(intended)
  }
}
