// What the saved rows say, in the words that claims use. None of this is ever run, so a slip in the
// code can't change it too.
part of state

pub spec fn is_in(round: RoundKey, sheet: (Text, Int, Text)) -> Bool {
  sheet.0 == round.0 and sheet.1 == round.1
}

// All of this round's sheets and no others, each once.
pub spec fn State.sheets_in(self, key: RoundKey) -> [Private<Sheet>] {
  @sheets.entries().filter(row => is_in(key, row.0)).map(row => copy row.1)
}

pub spec fn State.intents_in(self, key: RoundKey) -> List<Intent>? {
  unlock(try @intentions.row(key))
}

// Every answer that was given to one of a round's cases.
pub spec fn State.votes_in(self, key: RoundKey, case: Int) -> [Vote] {
  @sheets_in(key).filter_map(stored => vote_on(stored, case))
}

pub spec fn vote_on(stored: Private<Sheet>, case: Int) -> Vote? {
  reading = unlock(stored).reading
  Vote { role: reading.role, choice: try reading.choices.get(case) }
}

// Whether this is where the round stands.
pub spec fn State.stands_at(self, key: RoundKey, status: Status) -> Bool {
  match status {
    :open => @closings.row(key) is none
    :understood => @closings.row(key)?.verdict == some(:understood)
    :misread => @closings.row(key)?.verdict == some(:misread)
    :too_few_answers => @closings.row(key)?.verdict == some(:too_few_answers)
  }
}
