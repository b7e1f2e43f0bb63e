import calls { Edit }
import tasks
import test_tabs { css }
import server/scenarios { TestClient, anonymous, wait }
import ./answers { CaseRef }
import ./helpers { answer, hold_split_round, invited, later_round, post_sample, signed_in }
import ./main { play }
import ./rounds
import ./rule_page

with scenarios

fn results(viewer: TestClient, id: Str, round: Int? = none) -> Results {
  :closed(shown) = viewer.send(Server.rule_page.show(id, round)).stage else panic("it's open")
  shown
}

// For each case: the intended outcome, how many answered, and how many of those matched.
fn tallies(shown: Results) -> List<(Int, Int, Int)> {
  shown.cases.map(it => (it.intent.outcome, it.finding.answered, it.finding.matching))
}

test "closing a round shows everyone the answers and the intended outcomes" {
  play(() => {
    (ann, _) = invited("ann", :analyst)
    id = post_sample(ann)
    answer(invited("dev", :developer).0, id, "ab?")
    answer(invited("tess").0, id, "a-c")
    ann.send(Server.rounds.close(id, 1))
    shown = results(invited("bystander").0, id)
    expect shown.verdict is :misread and shown.closed_by == "ann"
    expect tallies(shown) == [(0, 2, 2), (1, 1, 1), (2, 2, 1)]
    expect shown.cases[2].responses.map(it => it.choice) == [some(:cannot_tell), some(:outcome(2))]
    expect anonymous().send(Server.rule_page.show(id, none)) fails e and e.kind is :signed_out
  })
}

test "a round is judged by its own answers, and not by another rule's" {
  play(() => {
    ((ann, _), (dev, _)) = (invited("ann", :analyst), invited("dev", :developer))
    (tess, _) = invited("tess")
    ids = [post_sample(ann), post_sample(ann), post_sample(ann)]
    for i, testers_answers in ["abc", "ab-", "abb"] {
      answer(dev, ids[i], "abc")
      answer(tess, ids[i], testers_answers)
    }

    for id in ids { ann.send(Server.rounds.close(id, 1)) }
    expect ids.map(id => results(ann, id).verdict) == [:understood, :too_few_answers, :misread]
  })
}

test "each of a rule's rounds shows its own answers and intended outcomes" {
  play(() => {
    ((ann, _), (dev, _)) = (invited("ann", :analyst), invited("dev", :developer))
    id = post_sample(ann)
    answer(dev, id, "b-c")
    ann.send(Server.rounds.close(id, 1))
    first = results(ann, id)

    var proposal = later_round(2)
    (proposal.wording, proposal.cases[0].intended) = ("New.", 1)
    ann.send(Server.rounds.reword(id, 1, proposal))
    answer(dev, id, "bb-", round: 2)
    expect results(ann, id, round: 1) == first
    ann.send(Server.rounds.close(id, 2))
    expect results(dev, id, round: 1) == first
    expect tallies(first) == [(0, 1, 0), (1, 0, 0), (2, 1, 1)]
    expect tallies(results(dev, id)) == [(1, 1, 1), (1, 1, 1), (2, 0, 0)]
  })
}

test "only its analyst or an admin can close a round, and only once" {
  play(() => {
    (ann, _) = invited("ann", :analyst)
    id = post_sample(ann)
    expect invited("bo", each(:analyst, :developer)).0.send(Server.rounds.close(id, 1)) fails e
      and e.message == "Only this rule's analyst or an admin can close its round."
    expect ann.send(Server.rounds.close(id, 2)) fails e and e.message == "There's no such round."
    signed_in("admin").send(Server.rounds.close(id, 1))
    expect ann.send(Server.rounds.close(id, 1)) fails e
      and e.message == "This round has already been closed."
    expect results(ann, id).closed_by == "Admin"
  })
}

test "nobody can answer or add a note once the round has closed" {
  play(() => {
    ((ann, _), (bo, _)) = (invited("ann", :analyst), invited("bo"))
    id = post_sample(ann)
    ann.send(Server.rounds.close(id, 1))
    too_late = "This round has closed, so that wasn't saved."
    expect answer(bo, id, "a") fails e and e.message == too_late
    at = CaseRef { rule_id: id, round: 1, case: 0 }
    expect bo.send(Server.answers.explain(at, Edit.of("", "Hm"))) fails e and e.message == too_late
  })
}

test "answers that race the closing are either counted or refused" {
  set_time_limit(2m)
  play(() => {
    ((ann, _), (dev, _)) = (invited("ann", :analyst), invited("dev", :developer))
    (tess, _) = invited("tess")
    id = post_sample(ann)
    answer(dev, id, "ab-")
    answer(tess, id, "ab-")
    last_case = CaseRef { rule_id: id, round: 1, case: 2 }
    simulate(only: [], () => {
      is_saved = tasks.map_index(3, i => {
        reply = match i {
          0 => dev.post_call(Server.answers.choose(last_case, :outcome(2)))
          1 => ann.post_call(Server.rounds.close(id, 1))
          else => tess.post_call(Server.answers.choose(last_case, :outcome(2)))
        }

        reply.status() == 200
      })

      shown = results(ann, id)
      expect shown.cases[2].finding.answered == is_saved.count(it => it) - 1
      expect (shown.verdict is :understood) == is_saved.all(it => it)
    })
  })
}

test "of two closings and a changed answer at once, the verdict goes by what was saved" {
  set_time_limit(2m)
  play(() => {
    (admin, (tess, _)) = (signed_in("admin"), invited("tess"))
    at = CaseRef { rule_id: post_sample(admin), round: 1, case: 0 }
    answer(tess, at.rule_id, "a")
    simulate(only: [], () => {
      is_saved = tasks.map_index(3, i => {
        reply = if i == 0 {
          tess.post_call(Server.answers.choose(at, :outcome(1)))
        } else {
          admin.post_call(Server.rounds.close(at.rule_id, 1))
        }

        reply.status() == 200
      })

      shown = results(admin, at.rule_id)
      expect is_saved[1] != is_saved[2]
      expect shown.verdict == if is_saved[0] { :misread } else { :too_few_answers }
      expect tallies(shown)[0] == (0, 1, Int(not is_saved[0]))
    })
  })
}

test "a round is closed once, with its verdict, even if the server crashes or its disk fails" {
  set_time_limit(2m)
  play(() => {
    (ann, _) = invited("ann", :analyst)
    id = post_sample(ann)
    answer(invited("dev", :developer).0, id, "abc")
    answer(invited("tess").0, id, "abc")
    same_call = ann.with_header("idempotency-key", "closing")
    _ = simulate(() => same_call.post_call(Server.rounds.close(id, 1)))
    same_call.send(Server.rounds.close(id, 1))
    expect results(ann, id).verdict is :understood
  })
}

// ## Through the page

test "the results show where readers split, and what a whole role misread" with test_tabs {
  play(() => {
    (ann, _) = invited("ann", :analyst)
    tab = ann.open_tab("/rules/{hold_split_round(ann)}")
    tab.click("Close the round")
    tab.click("Close it")
    expect tab.texts(css(".verdict h2")) == ["This wording wasn't read as intended"]
    expect tab.texts(css(".verdict li")) == [
      "3 developers answered every case",
      "1 tester answered every case",
      "8 of 13 answers matched the analyst's",
    ]
    expect tab.texts(css(".verdict .unmet")) == ["8 of 13 answers matched the analyst's"]
    expect tab.texts(css(".highlights p"))
      == ["Case 3: All 3 developers who answered chose “Reject”."]
    expect tab.texts(css("#case-1 .badge")) == ["Read as intended"]
    expect tab.texts(css("#case-2 .badge")) == ["Readers split"]
    expect tab.texts(css("#case-3 .badge")) == ["A whole role misread", "Readers split"]
    expect tab.texts(css(".case.misread h3")) == ["Case 3"]
    expect tab.texts(css(".case .alert")) == ["All 3 developers who answered chose “Reject”."]
    expect tab.texts(css(".intended .letter")) == ["A", "B", "C"]
    expect tab.texts(css("#case-2 [data-role=developer] .sr-only")) == ["dan", "dev", "di"]
    expect tab.texts(css("#case-2 .intended .sr-only")) == ["dev", "tess"]
    expect tab.texts(css("#case-2 .unsure .sr-only")) == ["di"]
    expect tab.texts(css("#case-3 .note"))
      == ["The analyst's reason: A person decides.", "dev, developer: Day 40 is late."]
    expect not tab.is_visible("Close the round") and not tab.is_visible("Copy as tests")
  })
}

test "the analyst is warned before she closes a round that lacks a tester" with test_tabs {
  play(() => {
    (ann, _) = invited("ann", :analyst)
    id = post_sample(ann)
    answer(invited("dev", :developer).0, id, "abc")
    answer(invited("tess").0, id, "ab-")
    tab = ann.open_tab("/rules/{id}")
    tab.click("Close the round")
    expect tab.has_text(css("dialog"), "No tester has answered every case")
    tab.click("Close it")
    expect tab.is_visible("Too few answers to tell")
    expect tab.texts(css(".verdict .unmet")) == ["No tester answered every case"]
  })
}

test "a highlight says how many people the whole role was" with test_tabs {
  play(() => {
    (ann, _) = invited("ann", :analyst)
    id = post_sample(ann)
    answer(invited("dev", :developer).0, id, "?bc")
    answer(invited("tess").0, id, "aac")
    answer(invited("tom").0, id, "aa-")
    ann.send(Server.rounds.close(id, 1))
    expect ann.open_tab("/rules/{id}").texts(css(".highlights p")) == [
      "Case 1: The only developer who answered chose “The wording doesn't say”.",
      "Case 2: Both testers who answered chose “Accept”.",
    ]
  })
}

test "a round that nobody answered can be closed and shown" with test_tabs {
  play(() => {
    (ann, _) = invited("ann", :analyst)
    id = post_sample(ann)
    ann.send(Server.rounds.close(id, 1))
    tab = ann.open_tab("/rules/{id}")
    expect tab.count(css(".verdict .unmet")) == 2
    expect tab.texts(css(".case .badge")) == ["No answers", "No answers", "No answers"]
  })
}

test "a reader whose answer comes too late is told, and gets the results" with test_tabs {
  play(() => {
    (ann, _) = invited("ann", :analyst)
    id = post_sample(ann)
    tab = invited("bo").0.open_tab("/rules/{id}")
    expect not tab.is_visible("Close the round")
    tab.set_network(:late_request(1s))
    tab.click("1A: Accept")
    ann.send(Server.rounds.close(id, 1))
    wait(5s)
    expect tab.has_text(css("body"), "This round has closed, so that wasn't saved.")
    expect tab.is_visible("Too few answers to tell")
  })
}

test "the grid has each reader's letter in each case, and marks those that differ" with test_tabs {
  play(() => {
    (ann, _) = invited("ann", :analyst)
    id = hold_split_round(ann)
    ann.send(Server.rounds.close(id, 1))
    tab = ann.open_tab("/rules/{id}")
    expect tab.texts(css(".answer-grid td:first-child"))
      == ["Intended", "dan Developer", "dev Developer", "di Developer", "tess Tester", "tom Tester"]
    expect tab.texts(css(".answer-grid .letter")).chunks(3).map(row => row.join(""))
      == ["ABC", "AAB", "ABB", "A?B", "ABC", "A––"]
    expect tab.texts(css(".answer-grid .differs")).join("") == "ABB?B"
  })
}

test "the grid has a row for everyone in a large team" with test_tabs {
  set_time_limit(2m)
  play(() => {
    (ann, _) = invited("ann", :analyst)
    id = post_sample(ann)
    for number in 1..=30 { answer(invited("reader{number}").0, id, "a") }

    ann.send(Server.rounds.close(id, 1))
    expect ann.open_tab("/rules/{id}").count(css(".answer-grid td:first-child small")) == 30
  })
}

test "the cases of a rule that's understood can be copied as tests" with test_tabs {
  play(() => {
    ((ann, _), (tess, _)) = (invited("ann", :analyst), invited("tess"))
    id = post_sample(ann)
    answer(invited("dev", :developer).0, id, "abc")
    answer(tess, id, "abc")
    ann.send(Server.rounds.close(id, 1))
    tab = tess.open_tab("/rules/{id}")
    tab.click("Copy as tests")
    expect tab.copied() == """
      Feature: Late notice
        Wording: Report a loss within 30 days.

        Scenario: Case 1
          Given A theft is reported on day 30.
          Then Accept

        Scenario: Case 2
          Given A fire is reported on day 31.
          Then Reject

        Scenario: Case 3
          Given A leak is found on day 40.
          Then Refer

      """
  })
}
