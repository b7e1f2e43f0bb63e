// The words in which both the server and the page talk about how a rule was read.

pub table ReaderRole | title: Str  | plural: Str {
  developer          | "Developer" | "Developers"
  tester             | "Tester"    | "Testers"
}

// Every list of readers is sorted by this: the developers and then the testers, each by name.
pub fn listing_order(role: ReaderRole, name: Str) -> (Int, Text) { (Int(role), name.lower_ascii()) }

// What a reader thinks that the rule requires in one case. An outcome goes by its position.
pub type Choice = outcome(Int) | cannot_tell

pub const cannot_tell_text = "The wording doesn't say"

// What a closed round says of its wording.
pub type Verdict = understood | misread | too_few_answers

// Everyone in `role` who answered a case made this choice, and it isn't the analyst's.
pub data Misreading { role: ReaderRole, choice: Choice, readers: Int }

// How one case was read. `answered` counts the answers, and `matching` those that were the
// analyst's.
pub data Finding { answered: Int, matching: Int, is_split: Bool, misreadings: List<Misreading> }

// Where a round stands. A rule's status is that of its latest round.
pub table Status  | label: Str        | tone: Literal {
  open            | "Open"            | "primary"
  misread         | "Misread"         | "danger"
  too_few_answers | "Too few answers" | "warning"
  understood      | "Understood"      | "success"
}
