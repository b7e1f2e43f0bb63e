// Outcomes are lettered, so that people can talk about them.
import ../../share/questions { Case }
import ../../share/reading { Choice, cannot_tell_text }

pub fn letter(choice: Choice) -> Text {
  match choice {
    :outcome(position) => "{Char(u8('A' + position))}"
    :cannot_tell => "?"
  }
}

pub fn choice_text(case: Case, choice: Choice) -> Text {
  match choice {
    :outcome(position) => case.outcomes[position]
    :cannot_tell => cannot_tell_text
  }
}

// All that a reader can choose from.
pub fn choices_in(case: Case) -> List<Choice> {
  List.filled_by(case.outcomes.size, i => Choice.outcome(i)) + [Choice.cannot_tell]
}

pub view Letter(choice: Choice) { <span class="letter">{letter(choice)}</span> }
