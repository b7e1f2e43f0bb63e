// Gets from the list of readings that's judged to the rows that it was made from.
part of state

proof fn State.readings_are_rows(self, key: RoundKey) {
  claim every reader_id: Text {
    if @sheets.row((key.0, key.1, reader_id)) is some(stored) {
      any reading in @readings_in(key) { identical(reading, unlock(stored).reading) }
    }
  }

  claim every reading in @readings_in(key) {
    any reader_id: Text {
      @sheets.row((key.0, key.1, reader_id)) is some(stored)
        and identical(reading, unlock(stored).reading)
    }
  }

  prove every reading in @readings_in(key) {
    any row in @sheets.entries() {
      is_in(key, row.0) and identical(reading, unlock(row.1).reading)
    }
  }

  prove every row in @sheets.entries() {
    if is_in(key, row.0) {
      any reading in @readings_in(key) { identical(reading, unlock(row.1).reading) }
    }
  }
}

proof fn State.finishers_agree(self, key: RoundKey, role: ReaderRole, case_count: Size) {
  require @rounds.row(key)?.cases.size == case_count
  claim @has_finisher(key, role) == any reading in @readings_in(key) {
    reading.role == role and every case in 0..case_count { reading.choices.has(case) }
  }

  @readings_are_rows(key)
}

proof fn State.matches_agree(self, key: RoundKey, intended: [Int]) {
  require @intents_in(key) is some(intents) and intended == intents.map(intent => intent.outcome)
  require @rounds.row(key)?.cases.size == intended.size, @has_sound_sheets()
  claim @has_only_matches(key) == every reading in @readings_in(key) {
    every case in 0..intended.size {
      if reading.choices.get(case) is some(choice) { choice == :outcome(intended[case]) }
    }
  }

  @readings_are_rows(key)
}

// An answer in an open round has no bearing on any round that has closed.
pub proof fn State.verdicts_outlast(self, was: State, answered: (Text, Int, Text)) {
  require identical(self, State { ..was, sheets: @sheets }),
    @sheets.differs_only_at(was.sheets, answered)
  claim if was.has_sound_closings() and was.closings.row((answered.0, answered.1)) is none {
    @has_sound_closings()
  }

  prove every key: RoundKey {
    if not is_in(key, answered) { @is_read_alike(key) == was.is_read_alike(key) }
  } by {
    prove every reader_id: Text {
      identical(@sheets.row((key.0, key.1, reader_id)), was.sheets.row((key.0, key.1, reader_id)))
    }

    prove @has_finisher(key, :developer) == was.has_finisher(key, :developer)
    prove @has_finisher(key, :tester) == was.has_finisher(key, :tester)
    prove @has_only_matches(key) == was.has_only_matches(key)
  }
}

// A rule has every round up to one that it has.
proof fn State.has_earlier_rounds(self, id: Str, last: Int) {
  require @has_sound_rounds(), @has_sound_closings(), @rounds.row((id, last)) is not none
  claim every number in 1..=last { @rounds.row((id, number)) is not none }
  decreases last

  if last > 1 { @has_earlier_rounds(id, last - 1) }
}

proof fn State.rounds_count_up(self, id: Str, keys: [RoundKey]) {
  require @is_sound(), @rulebook.row(id) is not none
  require every key in keys { key.0 == id and @rounds.row(key) is not none }
  require every number: Int {
    if @rounds.row((id, number)) is not none { keys.has((id, number)) }
  }

  require keys.strictly_sorted((a, b) => a < b)
  claim keys.size == @rulebook.row(id)?.latest_round and every i, key in keys { key.1 == i + 1 }

  spec latest = @rulebook.row(id)?.latest_round else 0
  @has_earlier_rounds(id, latest)
  spec numbers = keys.map(key => key.1)
  spec wanted = range_list(1, latest + 1)
  prove every number in numbers { 1 <= number <= latest and wanted[number - 1] == number }
  prove every number in numbers { wanted.has(number) }
  prove every number in 1..=latest { numbers.has(number) } by {
    prove @rounds.row((id, number)) is not none
    prove keys.has((id, number))
    prove keys.find((id, number)) is some(at) and numbers[at] == number
  }

  prove every number in wanted { numbers.has(number) }
  same_members_sorted(numbers, wanted, (a, b) => a < b)
}
