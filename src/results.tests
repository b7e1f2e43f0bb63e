import calls { Edit }
import tasks
import test_tabs { css }
import server/scenarios { anonymous, wait }
import ./answers { CaseRef }
import ./helpers { first_admin, gather, hold_split_round, later_round, sample_rule }
import ./main { play }
import ./rounds
import ./rule_page

with scenarios

// For each case: the intended outcome, how many answered, and how many of those matched.
fn tallies(shown: Results) -> List<(Int, Int, Int)> {
  shown.cases.map(it => (it.intent.outcome, it.finding.answered, it.finding.matching))
}

test "closing a round shows everyone the answers and the intended outcomes" {
  play(() => {
    team = gather()
    id = team.ann.post(sample_rule())
    team.dev.answer(id, "ab?")
    team.tess.answer(id, "a-c")
    team.ann.close(id)
    shown = team.tom.results(id)
    expect shown.verdict is :misread and shown.closed_by == "Ann"
    expect tallies(shown) == [(0, 2, 2), (1, 1, 1), (2, 2, 1)]
    expect shown.cases[2].responses.map(it => it.choice) == [some(:cannot_tell), some(:outcome(2))]
    expect anonymous().send(Server.rule_page.show(id, none)) fails e and e.kind is :signed_out
  })
}

test "a round is judged by its own answers, and not by another rule's" {
  play(() => {
    team = gather()
    ids = [team.ann.post(sample_rule()), team.ann.post(sample_rule()), team.ann.post(sample_rule())]
    for i, testers_answers in ["abc", "ab-", "abb"] {
      team.dev.answer(ids[i], "abc")
      team.tess.answer(ids[i], testers_answers)
    }

    for id in ids { team.ann.close(id) }
    expect ids.map(id => team.ann.results(id).verdict) == [:understood, :too_few_answers, :misread]
  })
}

test "each of a rule's rounds shows its own answers and intended outcomes" {
  play(() => {
    team = gather()
    id = team.ann.post(sample_rule())
    team.dev.answer(id, "b-c")
    team.ann.close(id)
    first = team.ann.results(id)

    var proposal = later_round(2)
    (proposal.wording, proposal.cases[0].intended) = ("New.", 1)
    team.ann.send(Server.rounds.reword(id, 1, proposal))
    team.dev.answer(id, "bb-", round: 2)
    expect team.ann.results(id, round: 1) == first
    team.ann.close(id, round: 2)
    expect team.dev.results(id, round: 1) == first
    expect tallies(first) == [(0, 1, 0), (1, 0, 0), (2, 1, 1)]
    expect tallies(team.dev.results(id)) == [(1, 1, 1), (1, 1, 1), (2, 0, 0)]
  })
}

test "only its analyst or an admin can close a round, and only once" {
  play(() => {
    team = gather()
    id = team.ann.post(sample_rule())
    expect team.admin.invite("Bo", each(:analyst, :developer)).close(id) fails e
      and e.message == "Only this rule's analyst or an admin can close its round."
    expect team.ann.close(id, round: 2) fails e and e.message == "There's no such round."
    team.admin.close(id)
    expect team.ann.close(id) fails e and e.message == "This round has already been closed."
    expect team.ann.results(id).closed_by == "Admin"
  })
}

test "nobody can answer or add a note once the round has closed" {
  play(() => {
    team = gather()
    id = team.ann.post(sample_rule())
    team.ann.close(id)
    too_late = "This round has closed, so that wasn't saved."
    expect team.tess.answer(id, "a") fails e and e.message == too_late
    at = CaseRef { rule_id: id, round: 1, case: 0 }
    expect team.tess.send(Server.answers.explain(at, Edit.of("", "Hm"))) fails e
      and e.message == too_late
  })
}

test "answers that race the closing are either counted or refused" {
  set_time_limit(2m)
  play(() => {
    admin = first_admin()
    ann = admin.invite("Ann", :analyst)
    (dev, tess) = (admin.invite("Dev", :developer), admin.invite("Tess", :tester))
    id = ann.post(sample_rule())
    dev.answer(id, "ab-")
    tess.answer(id, "ab-")
    last_case = CaseRef { rule_id: id, round: 1, case: 2 }
    simulate(only: [], () => {
      is_saved = tasks.map_index(3, i => {
        reply = match i {
          0 => dev.post_call(Server.answers.choose(last_case, :outcome(2)))
          1 => ann.post_call(Server.rounds.close(id, 1))
          else => tess.post_call(Server.answers.choose(last_case, :outcome(2)))
        }

        reply.status() == 200
      })

      shown = ann.results(id)
      expect shown.cases[2].finding.answered == is_saved.count(it => it) - 1
      expect (shown.verdict is :understood) == is_saved.all(it => it)
    })
  })
}

test "of two closings and a changed answer at once, the verdict goes by what was saved" {
  set_time_limit(2m)
  play(() => {
    admin = first_admin()
    tess = admin.invite("Tess", :tester)
    at = CaseRef { rule_id: admin.post(sample_rule()), round: 1, case: 0 }
    tess.answer(at.rule_id, "a")
    simulate(only: [], () => {
      is_saved = tasks.map_index(3, i => {
        reply = if i == 0 {
          tess.post_call(Server.answers.choose(at, :outcome(1)))
        } else {
          admin.post_call(Server.rounds.close(at.rule_id, 1))
        }

        reply.status() == 200
      })

      shown = admin.results(at.rule_id)
      expect is_saved[1] != is_saved[2]
      expect shown.verdict == if is_saved[0] { :misread } else { :too_few_answers }
      expect tallies(shown)[0] == (0, 1, Int(not is_saved[0]))
    })
  })
}

test "a round is closed once, with its verdict, even if the server crashes or its disk fails" {
  set_time_limit(2m)
  play(() => {
    admin = first_admin()
    ann = admin.invite("Ann", :analyst)
    id = ann.post(sample_rule())
    admin.invite("Dev", :developer).answer(id, "abc")
    admin.invite("Tess", :tester).answer(id, "abc")
    same_call = ann.client.with_header("idempotency-key", "closing")
    _ = simulate(() => same_call.post_call(Server.rounds.close(id, 1)))
    same_call.send(Server.rounds.close(id, 1))
    expect ann.results(id).verdict is :understood
  })
}

// ## Through the page

test "the results show where readers split, and what a whole role misread" with test_tabs {
  play(() => {
    team = gather()
    tab = team.ann.open_tab("/rules/{hold_split_round(team)}")
    tab.click("Close the round")
    tab.click("Close it")
    expect tab.texts(css(".verdict h2")) == ["This wording wasn't read as intended"]
    expect tab.texts(css(".verdict li")) == [
      "3 developers answered every case",
      "1 tester answered every case",
      "8 of 13 answers matched the analyst's",
    ]
    expect tab.texts(css(".verdict .unmet")) == ["8 of 13 answers matched the analyst's"]
    expect tab.texts(css(".highlights p"))
      == ["Case 3: All 3 developers who answered chose “Reject”."]
    expect tab.texts(css("#case-1 .badge")) == ["Read as intended"]
    expect tab.texts(css("#case-2 .badge")) == ["Readers split"]
    expect tab.texts(css("#case-3 .badge")) == ["A whole role misread", "Readers split"]
    expect tab.texts(css(".case.misread h3")) == ["Case 3"]
    expect tab.texts(css(".case .alert")) == ["All 3 developers who answered chose “Reject”."]
    expect tab.texts(css(".intended .letter")) == ["A", "B", "C"]
    expect tab.texts(css("#case-2 [data-role=developer] .sr-only")) == ["Dan", "Dev", "Di"]
    expect tab.texts(css("#case-2 .intended .sr-only")) == ["Dev", "Tess"]
    expect tab.texts(css("#case-2 .unsure .sr-only")) == ["Di"]
    expect tab.texts(css("#case-3 .note"))
      == ["The analyst's reason: A person decides.", "Dev, developer: Day 40 is late."]
    expect not tab.is_visible("Close the round") and not tab.is_visible("Copy as tests")
  })
}

test "the analyst is warned before she closes a round that lacks a tester" with test_tabs {
  play(() => {
    team = gather()
    id = team.ann.post(sample_rule())
    team.dev.answer(id, "abc")
    team.tess.answer(id, "ab-")
    tab = team.ann.open_tab("/rules/{id}")
    tab.click("Close the round")
    expect tab.has_text(css("dialog"), "No tester has answered every case")
    tab.click("Close it")
    expect tab.is_visible("Too few answers to tell")
    expect tab.texts(css(".verdict .unmet")) == ["No tester answered every case"]
  })
}

test "a highlight says how many people the whole role was" with test_tabs {
  play(() => {
    team = gather()
    id = team.ann.post(sample_rule())
    team.dev.answer(id, "?bc")
    team.tess.answer(id, "aac")
    team.tom.answer(id, "aa-")
    team.ann.close(id)
    expect team.ann.open_tab("/rules/{id}").texts(css(".highlights p")) == [
      "Case 1: The only developer who answered chose “The wording doesn't say”.",
      "Case 2: Both testers who answered chose “Accept”.",
    ]
  })
}

test "a round that nobody answered can be closed and shown" with test_tabs {
  play(() => {
    team = gather()
    id = team.ann.post(sample_rule())
    team.ann.close(id)
    tab = team.ann.open_tab("/rules/{id}")
    expect tab.count(css(".verdict .unmet")) == 2
    expect tab.texts(css(".case .badge")) == ["No answers", "No answers", "No answers"]
  })
}

test "a reader whose answer comes too late is told, and gets the results" with test_tabs {
  play(() => {
    team = gather()
    id = team.ann.post(sample_rule())
    tab = team.tess.open_tab("/rules/{id}")
    expect not tab.is_visible("Close the round")
    tab.set_network(:late_request(1s))
    tab.click("1A: Accept")
    team.ann.close(id)
    wait(5s)
    expect tab.has_text(css("body"), "This round has closed, so that wasn't saved.")
    expect tab.is_visible("Too few answers to tell")
  })
}

test "the grid has each reader's letter in each case, and marks those that differ" with test_tabs {
  play(() => {
    team = gather()
    id = hold_split_round(team)
    team.ann.close(id)
    tab = team.ann.open_tab("/rules/{id}")
    expect tab.texts(css(".answer-grid td:first-child"))
      == ["Intended", "Dan Developer", "Dev Developer", "Di Developer", "Tess Tester", "Tom Tester"]
    expect tab.texts(css(".answer-grid .letter")).chunks(3).map(row => row.join(""))
      == ["ABC", "AAB", "ABB", "A?B", "ABC", "A––"]
    expect tab.texts(css(".answer-grid .differs")).join("") == "ABB?B"
  })
}

test "the grid has a row for everyone in a large team" with test_tabs {
  set_time_limit(2m)
  play(() => {
    team = gather()
    id = team.ann.post(sample_rule())
    for number in 1..=30 { team.admin.invite("Reader{number}", :tester).answer(id, "a") }

    team.ann.close(id)
    expect team.ann.open_tab("/rules/{id}").count(css(".answer-grid td:first-child small")) == 30
  })
}

test "the cases of a rule that's understood can be copied as tests" with test_tabs {
  play(() => {
    team = gather()
    id = team.ann.post(sample_rule())
    team.dev.answer(id, "abc")
    team.tess.answer(id, "abc")
    team.ann.close(id)
    tab = team.tess.open_tab("/rules/{id}")
    tab.click("Copy as tests")
    expect tab.copied() == """
      Feature: Late notice
        Wording: Report a loss within 30 days.

        Scenario: Case 1
          Given A theft is reported on day 30.
          Then Accept

        Scenario: Case 2
          Given A fire is reported on day 31.
          Then Reject

        Scenario: Case 3
          Given A leak is found on day 40.
          Then Refer

      """
  })
}
