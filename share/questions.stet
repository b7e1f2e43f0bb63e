// What an analyst asks in a round. A form shows the message that follows each `where`.
import json { Json }

pub const max_cases = 12
pub const min_outcomes = 2
pub const max_outcomes = 6

// The editor says this of a round that the server would refuse with it.
pub const no_new_case_text =
  "Readers have seen the answer to every case. Add a new case, or change the details of one."

pub type Title = Text
  where not it.is_blank() and it.char_count() <= 100, "Enter a title of up to 100 characters."

pub type Area = Text where it.char_count() <= 40, "Keep the area to 40 characters."

pub type Wording = Text
  where not it.is_blank() and it.char_count() <= 3_000, "Word the rule in up to 3,000 characters."

pub type Situation = Text
  where not it.is_blank() and it.char_count() <= 1_000,
    "Describe the case in up to 1,000 characters."

pub type Outcome = Text
  where not it.is_blank() and it.char_count() <= 200, "Enter an outcome of up to 200 characters."

pub type Note = Text where it.char_count() <= 500, "Keep this to 500 characters."

// What a rule is filed under. The area may be blank.
pub data Heading { title: Title, area: Area = "" }

pub data Case { situation: Situation, outcomes: List<Outcome> }
  where min_outcomes <= outcomes.size <= max_outcomes

// The position of the outcome that the analyst means in a case, and why, if she has said.
pub data Intent { outcome: Int, reason: Note }

// Whoever may see an Intent may see all of it.
pub Intent is Json
