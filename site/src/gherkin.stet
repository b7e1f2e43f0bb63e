// Once a rule is understood, its cases are acceptance tests that everyone has agreed on.
import icons { Icon }
import widgets/toasts
import ../../share/words
import ../../src/results { CaseResult }
import ../../src/rule_page { ShownRound }

pub view CopyScenarios(title: Text, round: ShownRound, results: List<CaseResult>) {
  <button
    on.click={
      if await Clipboard.write(feature(title, round, results)) {
        toasts.show("The cases have been copied as Gherkin scenarios.", kind: :success)
      } else {
        toasts.show("Your browser didn't allow that to be copied.", kind: :error)
      }
    }
  >
    <Icon name={icons.clipboard_check}/>
    "Copy as tests"
  </button>
}

fn feature(title: Str, round: ShownRound, results: [CaseResult]) -> Text {
  var text = "Feature: {one_line(title)}\n  Wording: {one_line(round.wording)}\n"
  for i, case in round.cases {
    text.add("\n  Scenario: Case {i + 1}\n")
    text.add("    Given {one_line(case.situation)}\n")
    text.add("    Then {one_line(case.outcomes[results[i].intent.outcome])}\n")
  }

  text
}

// A step has to fit on one line.
fn one_line(text: Str) -> Text { words.split(text).map(word => copy word.text).join(" ") }

expect one_line("Day 1.\n\nThen  day 2. ") == "Day 1. Then day 2."
