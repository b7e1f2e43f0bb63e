// The rule that the scenes use, and a short way to answer it.
import unicode
import server/scenarios { TestClient }
import ../share/questions { Heading, Note, Outcome, Situation, Title, Wording }
import ./answers { CaseRef }
import ./judging { choice_for }
import ./proposals { NewRule, Proposal, ProposedCase, ProposedOutcome }
import ./rounds

// The analyst intends A, B and C, in that order.
pub fn sample_rule(title: Title = "Late notice") -> NewRule {
  cases: List<ProposedCase> = [
    case(0, "A theft is reported on day 30.", ["Accept", "Reject"], "Day 30 counts."),
    case(1, "A fire is reported on day 31.", ["Accept", "Reject"], ""),
    case(2, "A leak is found on day 40.", ["Accept", "Reject", "Refer"], "A person decides."),
  ]
  NewRule {
    heading: Heading { title, area: "Claims" },
    proposal: Proposal { wording: "Report a loss within 30 days.", cases },
  }
}

fn case(id: Int, situation: Situation, texts: List<Outcome>, reason: Note) -> ProposedCase {
  outcomes = List.filled_by(texts.size, i => ProposedOutcome { id: i, text: texts[i] })
  ProposedCase { id, situation, outcomes, intended: id, reason }
}

// Returns the rule's id.
pub fn post_sample(analyst: TestClient, title: Title = "Late notice") -> Text {
  analyst.send(Server.rounds.post(sample_rule(title)))
}

// The sample's cases for a later round. The last has new details, since every round needs a new
// case.
pub fn later_round(number: Int) -> Proposal {
  var proposal = sample_rule().proposal
  proposal.cases[2].situation = "A leak is found on day {40 + number}."
  proposal
}

// Opens the round that follows `after`.
pub fn reword(analyst: TestClient, id: Str, after: Int, wording: Wording) {
  analyst.send(Server.rounds.reword(id, after, Proposal { ..later_round(after + 1), wording }))
}

// There's a letter for each case: "a" is the first outcome, "?" is "the wording doesn't say", and
// "-" is no answer.
pub fn answer(reader: TestClient, id: Str, letters: Str, round: Int = 1) {
  for case, letter in letters.bytes {
    if letter == '-' { continue }
    reader.send(Server.answers.choose(CaseRef { rule_id: id, round, case }, choice_for(letter)))
  }
}

// Cases are counted from 0.
pub fn clear(reader: TestClient, id: Str, case: Int, round: Int = 1) {
  reader.send(Server.answers.choose(CaseRef { rule_id: id, round, case }, none))
}

const gaps: List<Text> = [" ", "  ", "\n", "\u{a0}", " \u{200b} ", "\u{202f}"]
const unseen: List<Text> = ["", "\u{ad}", "\u{200b}", "\u{200e}", "\u{feff}", "\u{1f}", "\u{fe0f}"]
const single_quotes: List<Text> = ["'", "‘", "’"]
const double_quotes: List<Text> = [`"`, "“", "”"]

// Returns text that reads the same, as it might be pasted from a document. Each number changes one
// character.
pub fn retyped(text: Str, changes: [u8]) -> Text {
  var result = "", position = 0
  for char in text.chars {
    change = Int(changes.get(position) else 0)
    position += 1
    result.add(unseen[change % unseen.size])
    if char == ' ' {
      result.add(gaps[change % gaps.size])
    } else if single_quotes.has("{char}") {
      result.add(single_quotes[change % single_quotes.size])
    } else if double_quotes.has("{char}") {
      result.add(double_quotes[change % double_quotes.size])
    } else {
      result.push_char(if change % 2 == 1 { unicode.upper_char(char) } else { char })
    }
  }

  result
}
