// What a closed round shows.
import test_tabs { css }
import server/scenarios { anonymous }
import ./helpers { gather, hold_split_round, later_round, sample_rule }
import ./main { play }
import ./rounds
import ./rule_page

with scenarios

// For each case: the intended outcome, how many answered, and how many of those matched.
fn tallies(shown: Results) -> List<(Int, Int, Int)> {
  shown.cases.map(it => (it.intent.outcome, it.finding.answered, it.finding.matching))
}

test "closing a round shows everyone the answers and the intended outcomes" {
  play(() => {
    team = gather()
    id = team.ann.post(sample_rule())
    team.dev.answer(id, "ab?")
    team.tess.answer(id, "a-c")
    team.ann.close(id)
    shown = team.tom.results(id)
    expect shown.verdict is :misread and shown.closed_by == "Ann"
    expect tallies(shown) == [(0, 2, 2), (1, 1, 1), (2, 2, 1)]
    expect shown.cases[2].responses.map(it => it.choice) == [some(:cannot_tell), some(:outcome(2))]
    expect anonymous().send(Server.rule_page.show(id, none)) fails e and e.kind is :signed_out
  })
}

test "each of a rule's rounds shows its own answers and intended outcomes" {
  play(() => {
    team = gather()
    id = team.ann.post(sample_rule())
    team.dev.answer(id, "b-c")
    team.ann.close(id)
    first = team.ann.results(id)

    var proposal = later_round(2)
    (proposal.wording, proposal.cases[0].intended) = ("New.", 1)
    team.ann.send(Server.rounds.reword(id, 1, proposal))
    team.dev.answer(id, "bb-", round: 2)
    expect team.ann.results(id, round: 1) == first
    team.ann.close(id, round: 2)
    expect team.dev.results(id, round: 1) == first
    expect tallies(first) == [(0, 1, 0), (1, 0, 0), (2, 1, 1)]
    expect tallies(team.dev.results(id)) == [(1, 1, 1), (1, 1, 1), (2, 0, 0)]
  })
}

// ## Through the page

test "the results show where readers split, and what a whole role misread" with test_tabs {
  play(() => {
    team = gather()
    tab = team.ann.open_tab("/rules/{hold_split_round(team)}")
    tab.click("Close the round")
    tab.click("Close it")
    expect tab.texts(css(".verdict h2")) == ["This wording wasn't read as intended"]
    expect tab.texts(css(".verdict li")) == [
      "3 developers answered every case",
      "1 tester answered every case",
      "8 of 13 answers matched the analyst's",
    ]
    expect tab.texts(css(".verdict .unmet")) == ["8 of 13 answers matched the analyst's"]
    expect tab.texts(css(".highlights p"))
      == ["Case 3: All 3 developers who answered chose “Reject”."]
    expect tab.texts(css("#case-1 .badge")) == ["Read as intended"]
    expect tab.texts(css("#case-2 .badge")) == ["Readers split"]
    expect tab.texts(css("#case-3 .badge")) == ["A whole role misread", "Readers split"]
    expect tab.texts(css(".case.misread h3")) == ["Case 3"]
    expect tab.texts(css(".case .alert")) == ["All 3 developers who answered chose “Reject”."]
    expect tab.texts(css(".intended .letter")) == ["A", "B", "C"]
    expect tab.texts(css("#case-2 [data-role=developer] .sr-only")) == ["Dan", "Dev", "Di"]
    expect tab.texts(css("#case-2 .intended .sr-only")) == ["Dev", "Tess"]
    expect tab.texts(css("#case-2 .unsure .sr-only")) == ["Di"]
    expect tab.texts(css("#case-3 .note"))
      == ["The analyst's reason: A person decides.", "Dev, developer: Day 40 is late."]
    expect not tab.is_visible("Close the round") and not tab.is_visible("Copy as tests")
  })
}

test "a highlight says how many people the whole role was" with test_tabs {
  play(() => {
    team = gather()
    id = team.ann.post(sample_rule())
    team.dev.answer(id, "?bc")
    team.tess.answer(id, "aac")
    team.tom.answer(id, "aa-")
    team.ann.close(id)
    expect team.ann.open_tab("/rules/{id}").texts(css(".highlights p")) == [
      "Case 1: The only developer who answered chose “The wording doesn't say”.",
      "Case 2: Both testers who answered chose “Accept”.",
    ]
  })
}

test "a round that nobody answered can be closed and shown" with test_tabs {
  play(() => {
    team = gather()
    id = team.ann.post(sample_rule())
    team.ann.close(id)
    tab = team.ann.open_tab("/rules/{id}")
    expect tab.count(css(".verdict .unmet")) == 2
    expect tab.texts(css(".case .badge")) == ["No answers", "No answers", "No answers"]
  })
}

test "the grid has each reader's letter in each case, and marks those that differ" with test_tabs {
  play(() => {
    team = gather()
    id = hold_split_round(team)
    team.ann.close(id)
    tab = team.ann.open_tab("/rules/{id}")
    expect tab.texts(css(".answer-grid td:first-child"))
      == ["Intended", "Dan Developer", "Dev Developer", "Di Developer", "Tess Tester", "Tom Tester"]
    expect tab.texts(css(".answer-grid .letter")).chunks(3).map(row => row.join(""))
      == ["ABC", "AAB", "ABB", "A?B", "ABC", "A––"]
    expect tab.texts(css(".answer-grid .differs")).join("") == "ABB?B"
  })
}

test "the grid has a row for everyone in a large team" with test_tabs {
  set_time_limit(2m)
  play(() => {
    team = gather()
    id = team.ann.post(sample_rule())
    for number in 1..=30 { team.admin.invite("Reader{number}", :tester).answer(id, "a") }

    team.ann.close(id)
    expect team.ann.open_tab("/rules/{id}").count(css(".answer-grid td:first-child small")) == 30
  })
}

test "the cases of a rule that's understood can be copied as tests" with test_tabs {
  play(() => {
    team = gather()
    id = team.ann.post(sample_rule())
    team.dev.answer(id, "abc")
    team.tess.answer(id, "abc")
    team.ann.close(id)
    tab = team.tess.open_tab("/rules/{id}")
    tab.click("Copy as tests")
    expect tab.copied() == """
      Feature: Late notice
        Wording: Report a loss within 30 days.

        Scenario: Case 1
          Given A theft is reported on day 30.
          Then Accept

        Scenario: Case 2
          Given A fire is reported on day 31.
          Then Reject

        Scenario: Case 3
          Given A leak is found on day 40.
          Then Refer

      """
  })
}
