// What a rule's earlier rounds rule out in its next. `rounds.open_round` lists all that a new round
// has to pass.
part of state

// ## A wording that was misread

// Returns the number of a round of this rule in which this wording was misread, if there is one.
pub fn State.round_that_misread(self, id: Str, wording: Str) -> Int? {
  claim (result is none) == every number: Int {
    if @rounds.row((id, number)) is some(round) and @closings.row((id, number)) is some(closing) {
      closing.verdict is not :misread or wording_key(round.wording) != wording_key(wording)
    }
  }

  for row in @rounds.all().under(id) {
    invariant every number: Int {
      if @rounds.row((id, number)) is some(round) and not _rest.rows_left().has((id, number)) {
        @closings.row((id, number))?.verdict != some(:misread)
          or wording_key(round.wording) != wording_key(wording)
      }
    }

    is_same = wording_key(row.value().wording) == wording_key(wording)
    if is_same and @status(row.key()) is :misread { return row.key().1 }
  }

  none
}

// ## A new case

// Returns the `likeness.key` of every situation that any of a rule's rounds has asked.
pub fn State.asked_situations(self, id: Str) -> Set<Text> {
  claim every situation: Text { result.has(situation) == @has_asked(id, situation) }

  var asked = Set<Text>()
  for row in @rounds.all().under(id) {
    invariant every situation: Text {
      asked.has(situation) == any number: Int {
        @rounds.row((id, number)) is some(round)
          and not _rest.rows_left().has((id, number))
          and round.asks(situation)
      }
    }

    row.value().add_situations_to(edit asked)
  }

  asked
}

fn Round.add_situations_to(self, edit asked: Set<Text>) {
  claim every situation: Text {
    asked.has(situation) == ((old asked).has(situation) or @asks(situation))
  }

  for case in @cases { asked.add(likeness.key(case.situation)) }
}

pub fn State.has_new_case(self, id: Str, cases: [Case]) -> Bool {
  claim result == any case in cases { not @has_asked(id, likeness.key(case.situation)) }

  asked = @asked_situations(id)
  cases.any(case => not asked.has(likeness.key(case.situation)))
}

// ## What readers chose before

// A case, by its position, and the number of the round in which it was answered differently.
pub data Reversal { case: Int, round: Int }

// Returns the first case that offers what a reader chose for it under this wording, but intends
// something else. It goes by closed rounds alone, so it gives away nothing of an open one.
pub fn State.first_reversal(
  self,
  id: Str,
  wording: Str,
  cases: [Case],
  intents: [Intent],
) -> Reversal? {
  require intents.size == cases.size
  claim every position in 0..(result?.case else cases.size) {
    every number: Int {
      not @goes_against((id, number), wording, cases[position], intents[position])
    }
  }

  claim if result is some(found) {
    0 <= found.case < cases.size
      and @goes_against((id, found.round), wording, cases[found.case], intents[found.case])
      and every number: Int {
        if @goes_against((id, number), wording, cases[found.case], intents[found.case]) {
          found.round <= number
        }
      }
  }

  precedents = @precedents(id, wording)
  for position, case in cases {
    invariant every done in 0..position {
      every number: Int {
        not @goes_against((id, number), wording, cases[done], intents[done])
      }
    }

    prove every number: Int {
      @goes_against((id, number), wording, case, intents[position])
        == has_against(precedents, number, case, intents[position])
    }

    if earliest_against(precedents, case, intents[position]) is some(round) {
      return Reversal { case: position, round }
    }
  }

  none
}

// An outcome that a reader chose for a situation. Both are `likeness.key`s.
data Precedent { round: Int, situation: Text, outcome: Text }

fn earliest_against(precedents: [Precedent], case: Case, intent: Intent) -> Int? {
  claim every number: Int {
    if has_against(precedents, number, case, intent) { result is some(round) and round <= number }
  }

  claim if result is some(round) { has_against(precedents, round, case, intent) }

  meant = meaning_of(case, intent)
  intended = try meant.intended
  against = precedents.filter(it => {
    it.situation == meant.situation and meant.offered.has(it.outcome) and it.outcome != intended
  })

  against.min_by(it => it.round)?.round
}

spec fn has_against(precedents: [Precedent], round: Int, case: Case, intent: Intent) -> Bool {
  intended = case.outcomes.get(intent.outcome) else return false
  any offered in case.outcomes {
    precedents.has(Precedent {
      round,
      situation: likeness.key(case.situation),
      outcome: likeness.key(offered),
    }) and likeness.key(offered) != likeness.key(intended)
  }
}

fn State.precedents(self, id: Str, wording: Str) -> List<Precedent> {
  claim every it: Precedent {
    result.has(it)
      == (@has_closed_under((id, it.round), wording)
        and @has_answer((id, it.round), it.situation, it.outcome))
  }

  wanted = wording_key(wording)
  var found = List<Precedent>()
  for row in @rounds.all().under(id) {
    invariant every it: Precedent {
      found.has(it)
        == (not _rest.rows_left().has((id, it.round))
          and @has_closed_under((id, it.round), wording)
          and @has_answer((id, it.round), it.situation, it.outcome))
    }

    if @closings.has(row.key()) and wording_key(row.value().wording) == wanted {
      found.append(@precedents_in(row.key(), row.value()))
    }
  }

  found
}

fn State.precedents_in(self, key: RoundKey, round: Round) -> List<Precedent> {
  proved require @rounds.row(key) == round
  claim every it: Precedent {
    result.has(it) == (it.round == key.1 and @has_answer(key, it.situation, it.outcome))
  }

  readings = @locked_sheets(key).map(stored => unlock(stored).reading)
  prove identical(readings, @readings_in(key))
  var found = List<Precedent>()
  for position, case in round.cases {
    invariant every it: Precedent {
      found.has(it)
        == (it.round == key.1 and any done in 0..position {
          likeness.key(round.cases[done].situation) == it.situation
            and @was_chosen(key, done, round.cases[done], it.outcome)
        })
    }

    situation = likeness.key(case.situation)
    chosen = chosen_outcomes(readings, position, case)
    prove every outcome: Text {
      chosen.has(outcome) == @was_chosen(key, position, case, outcome)
    } by {
      @readings_are_rows(key)
    }

    found.append(chosen.map(outcome => Precedent { round: key.1, situation, outcome }))
  }

  found
}

fn chosen_outcomes(readings: [Reading], position: Int, case: Case) -> List<Text> {
  claim every outcome: Text {
    result.has(outcome) == any choice, text in case.outcomes {
      likeness.key(text) == outcome
        and any reading in readings { reading.choices.get(position) == some(:outcome(choice)) }
    }
  }

  var chosen = List<Text>()
  for choice, text in case.outcomes {
    if readings.any(reading => reading.choices.get(position) == some(:outcome(choice))) {
      chosen.push(likeness.key(text))
    }
  }

  chosen
}
