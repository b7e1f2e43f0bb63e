// Gets from the list of readings that's judged to the rows that it was made from.
part of state

proof fn State.readings_are_rows(self, key: RoundKey) {
  claim every reader_id: Text {
    if @sheets.row((key.0, key.1, reader_id)) is some(stored) {
      any reading in @readings_in(key) { identical(reading, unlock(stored).reading) }
    }
  }

  claim every reading in @readings_in(key) {
    any reader_id: Text {
      @sheets.row((key.0, key.1, reader_id)) is some(stored)
        and identical(reading, unlock(stored).reading)
    }
  }

  prove every reading in @readings_in(key) {
    any row in @sheets.entries() {
      is_in(key, row.0) and identical(reading, unlock(row.1).reading)
    }
  }

  prove every row in @sheets.entries() {
    if is_in(key, row.0) {
      any reading in @readings_in(key) { identical(reading, unlock(row.1).reading) }
    }
  }
}

proof fn State.finishers_agree(self, key: RoundKey, role: ReaderRole, case_count: Size) {
  require @rounds.row(key)?.cases.size == case_count
  claim @has_finisher(key, role) == any reading in @readings_in(key) {
    reading.role == role and every case in 0..case_count { reading.choices.has(case) }
  }

  @readings_are_rows(key)
}

proof fn State.matches_agree(self, key: RoundKey, intended: [Int]) {
  require @intents_in(key) is some(intents) and intended == intents.map(intent => intent.outcome)
  require @rounds.row(key)?.cases.size == intended.size, @has_sound_sheets()
  claim @has_only_matches(key) == every reading in @readings_in(key) {
    every case in 0..intended.size {
      if reading.choices.get(case) is some(choice) { choice == :outcome(intended[case]) }
    }
  }

  @readings_are_rows(key)
}

// An answer in an open round has no bearing on any round that has closed.
pub proof fn State.verdicts_outlast(self, was: State, answered: (Text, Int, Text)) {
  require identical(self, State { ..was, sheets: @sheets }),
    @sheets.differs_only_at(was.sheets, answered)
  claim if was.has_sound_closings() and was.closings.row((answered.0, answered.1)) is none {
    @has_sound_closings()
  }

  prove every key: RoundKey {
    if not is_in(key, answered) { @is_read_alike(key) == was.is_read_alike(key) }
  } by {
    prove every reader_id: Text {
      identical(@sheets.row((key.0, key.1, reader_id)), was.sheets.row((key.0, key.1, reader_id)))
    }

    prove @has_finisher(key, :developer) == was.has_finisher(key, :developer)
    prove @has_finisher(key, :tester) == was.has_finisher(key, :tester)
    prove @has_only_matches(key) == was.has_only_matches(key)
  }
}
