// What a rule's earlier rounds mean for the cases of its next.
part of state

// Returns the `likeness.key` of every situation that any of a rule's rounds has asked.
pub fn State.asked_situations(self, id: Str) -> Set<Text> {
  claim every situation: Text { result.has(situation) == @has_asked(id, situation) }

  var asked = Set<Text>()
  for row in @rounds.all().under(id) {
    invariant every situation: Text {
      asked.has(situation) == any number: Int {
        @rounds.row((id, number)) is some(round)
          and not _rest.rows_left().has((id, number))
          and round.asks(situation)
      }
    }

    row.value().add_situations_to(edit asked)
  }

  asked
}

fn Round.add_situations_to(self, edit asked: Set<Text>) {
  claim every situation: Text {
    asked.has(situation) == ((old asked).has(situation) or @asks(situation))
  }

  for case in @cases { asked.add(likeness.key(case.situation)) }
}

pub fn State.has_new_case(self, id: Str, cases: [Case]) -> Bool {
  claim result == any case in cases { not @has_asked(id, likeness.key(case.situation)) }

  asked = @asked_situations(id)
  cases.any(case => not asked.has(likeness.key(case.situation)))
}
