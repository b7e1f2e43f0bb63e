import tasks
import test_tabs { BrowserTab, css }
import server/scenarios { TestClient, becomes_true, kill, start, wait }
import ./answers
import ./helpers { answer, invited, post_sample, sample_rule, signed_in }
import ./main { play }
import ./people
import ./rounds
import ./rule_page

with scenarios

test "a reader's choices and notes can be changed, and outlast a crash" {
  play(() => {
    ((ann, _), (bo, _)) = (invited("ann", :analyst), invited("bo", :developer))
    id = post_sample(ann)
    answer(bo, id, "ab-")
    answer(bo, id, "?--")
    _ = bo.send(Server.answers.explain(at(id, 2), Edit.of("", "Which loss?")))
    kill()
    start([])
    expect bo.send(Server.rule_page.show(id, none)).stage is :answering(own)
      and own.answers.map(it => it.choice) == [some(:cannot_tell), some(:outcome(1)), none]
      and own.answers.map(it => copy it.note) == ["", "", "Which loss?"]
  })
}

test "a choice, a note and a mark that are sent at once are all kept" {
  set_time_limit(2m)
  play(() => {
    (id, (bo, _)) = (post_sample(signed_in("admin")), invited("bo"))
    simulate(only: [], () => {
      _ = tasks.map_index(4, i => match i {
        0 => _ = bo.send(Server.answers.explain(at(id, 0), Edit.of("", "Hm")))
        1 => bo.send(Server.answers.mark(WordRef { rule_id: id, round: 1, word: 2 }, true))
        else => bo.send(Server.answers.choose(at(id, i - 2), :outcome(1)))
      })

      expect bo.send(Server.rule_page.show(id, none)).stage is :answering(own)
        and own.answers.map(it => it.choice) == [some(:outcome(1)), some(:outcome(1)), none]
        and own.answers[0].note == "Hm"
        and own.marked_words == [2]
    })
  })
}

test "an analyst can't answer, and can't answer her own round even as a developer" {
  play(() => {
    ((ann, ann_id), (amy, _)) = (invited("ann", :analyst), invited("amy", :analyst))
    id = post_sample(ann)
    expect answer(amy, id, "a") fails e and e.message == "Only developers and testers can answer."
    signed_in("admin").send(Server.people.set_role(ann_id, :developer))
    expect answer(ann, id, "a") fails e and e.message == "You can't answer a round that you opened."
  })
}

test "a reader whose role changes still counts once, in the role of their first answer" {
  play(() => {
    ((ann, _), (bo, bo_id)) = (invited("ann", :analyst), invited("bo", :developer))
    id = post_sample(ann)
    answer(bo, id, "a--")
    signed_in("admin").send(Server.people.set_role(bo_id, :tester))
    answer(bo, id, "abc")
    readers = ann.send(Server.rule_page.show(id, none)).readers
    expect readers.map(it => (it.role, it.answered)) == [(:developer, 3)]
  })
}

test "two developers can't pass a rule because one of them marked a word as a tester" {
  play(() => {
    ((ann, _), (bo, bo_id)) = (invited("ann", :analyst), invited("bo", :tester))
    id = post_sample(ann)
    bo.send(Server.answers.mark(WordRef { rule_id: id, round: 1, word: 0 }, true))
    signed_in("admin").send(Server.people.set_role(bo_id, :developer))
    answer(bo, id, "abc")
    answer(invited("dev", :developer).0, id, "abc")
    ann.send(Server.rounds.close(id, 1))
    page = ann.send(Server.rule_page.show(id, none))
    expect page.statuses == [:too_few_answers]
    expect page.readers.map(it => it.role) == [:developer, :developer]
    expect page.stage is :closed(shown) and shown.doubts.marks_by_word[0] == 1
  })
}

test "an answer to a round, a case, an outcome or a word that isn't there is refused" {
  play(() => {
    ((ann, _), (bo, _)) = (invited("ann", :analyst), invited("bo"))
    id = post_sample(ann)
    expect answer(bo, id, "a", round: 2) fails e and e.message == "There's no such round."
    for number in [-1, 3] {
      expect bo.send(Server.answers.choose(at(id, number), :outcome(0))) fails e
        and e.message == "There's no such case."
      expect bo.send(Server.answers.explain(at(id, number), Edit.of("", "Hm"))) fails e
        and e.message == "There's no such case."
      expect bo.send(Server.answers.choose(at(id, 2), :outcome(number))) fails e
        and e.message == "That isn't one of this case's outcomes."
    }

    for word in [-1, 6] {
      expect bo.send(Server.answers.mark(WordRef { rule_id: id, round: 1, word }, true)) fails e
        and e.message == "There's no such word."
    }

    expect ann.send(Server.rule_page.show(id, none)).readers.is_empty()
  })
}

fn at(id: Str, case: Int) -> CaseRef { CaseRef { rule_id: id, round: 1, case } }

// ## Through the page

test "a reader answers each case, adds a note, and finds it all again" with test_tabs {
  play(() => {
    id = post_sample(invited("ann", :analyst).0)
    tab = invited("bo", :developer).0.open_tab("/rules/{id}")
    expect tab.texts(css(".tally")) == ["0 of 3 answered"] and not tab.is_visible("Intended")
    tab.click("1B: Reject")
    tab.click("1A: Accept")
    tab.click("3?: The wording doesn't say")
    expect tab.texts(css(".tally")) == ["2 of 3 answered"]
    tab.click("Add a note on case 3")
    tab.type("Your note on case 3", "When is the loss?")
    tab.click("Save note")
    tab.click("2B: Reject")
    tab.reload()
    expect tab.has_text(css(".tally"), "All your answers are saved.")
    expect tab.is_checked("1A: Accept") and not tab.is_checked("1B: Reject")
    expect tab.is_checked("3?: The wording doesn't say") and tab.is_visible("When is the loss?")
  })
}

test "the analyst sees how far each reader has got, as they answer" with test_tabs {
  play(() => {
    (ann, _) = invited("ann", :analyst)
    id = post_sample(ann)
    tab = ann.open_tab("/rules/{id}")
    answer(invited("tess").0, id, "bbb")
    answer(invited("dev", :developer).0, id, "-a-")
    answer(invited("Dan", :developer).0, id, "a-a")
    expect becomes_true(
      5s,
      () => tab.texts(css(".turnout small")) == ["2 of 3", "1 of 3", "3 of 3"],
    )
    expect tab.texts(css(".intended .letter")) == ["A", "B", "C"]
    expect tab.texts(css(".turnout > div:first-child .name")) == ["Dan", "dev"]
    expect tab.texts(css(".turnout > div:last-child .name")) == ["tess"]
  })
}

test "a reader's last choice is the one that's kept, whatever the network does" with test_tabs {
  play(() => {
    id = post_sample(invited("ann", :analyst).0)
    tab = invited("bo").0.open_tab("/rules/{id}")
    tab.set_network(each(:lost_request(1), :lost_reply(1), :late_request(5s), :repeat(5s)))
    tab.click("1A: Accept")
    tab.click("1B: Reject")
    wait(45s)
    tab.reload()
    expect tab.is_checked("1B: Reject")
  })
}

test "a choice that can't be saved goes back, and isn't counted" with test_tabs {
  play(() => {
    id = post_sample(invited("ann", :analyst).0)
    tab = invited("bo").0.open_tab("/rules/{id}")
    tab.set_network(:offline)
    tab.click("1A: Accept")
    expect tab.is_checked("1A: Accept") and tab.texts(css(".tally")) == ["0 of 3 answered"]
    wait(1m)
    expect not tab.is_checked("1A: Accept")
    expect tab.has_text(css("body"), "The server can't be reached")
  })
}

test "a reader who changes an answer isn't told that it's saved until it is" with test_tabs {
  play(() => {
    (id, (bo, _)) = (post_sample(signed_in("admin")), invited("bo"))
    answer(bo, id, "abc")
    tab = bo.open_tab("/rules/{id}")
    tab.set_network(:offline)
    tab.click("1B: Reject")
    expect tab.is_checked("1B: Reject") and tab.texts(css(".tally")) == ["Saving your answers…"]
    tab.set_network(:ok)
    expect becomes_true(20s, () => tab.has_text(css(".tally"), "All your answers are saved."))
    expect tab.is_checked("1B: Reject")
  })
}

type Mishap = none_at_all | offline | lost_request | lost_reply | late_request
type Attempt { case: Int where 0 <= it < 3, is_clearing: Bool, mishap: Mishap, pause: u8 }
type Attempts = List<Attempt> where 1 <= it.size <= 4

test "whenever the page says that all is saved, the server has what's ticked" (attempts: Attempts)
    with test_tabs {
  set_time_limit(2m)
  play(() => {
    (id, (bo, _)) = (post_sample(signed_in("admin")), invited("bo"))
    answer(bo, id, "aba")
    tab = bo.open_tab("/rules/{id}")
    for attempt in attempts {
      tab.set_network(match attempt.mishap {
        :none_at_all => :ok
        :offline => :offline
        :lost_request => :lost_request(1)
        :lost_reply => :lost_reply(1)
        :late_request => :late_request(5s)
      })

      other = if tab.is_checked(label(attempt.case, 0)) { 1 } else { 0 }
      if attempt.is_clearing { tab.click("Clear my answer to case {attempt.case + 1}") }
      tab.click(label(attempt.case, other))
      wait(200ms * Int(attempt.pause))
      if tab.has_text(css(".tally"), "are saved") { expect_saved_as_ticked(bo, id, tab) }
    }

    tab.set_network(:ok)
    wait(1m)
    expect tab.has_text(css(".tally"), "are saved")
    expect_saved_as_ticked(bo, id, tab)
  })
}

fn expect_saved_as_ticked(reader: TestClient, id: Str, tab: BrowserTab) {
  :answering(own) = reader.send(Server.rule_page.show(id, none)).stage else panic("it's open")
  for case, saved in own.answers {
    expect saved.choice is some(:outcome(position)) and tab.is_checked(label(case, position))
  }
}

fn label(case: Int, position: Int) -> Text { "{case + 1}{["A: Accept", "B: Reject"][position]}" }

test "readers mark unclear words, and the results say who marked which" with test_tabs {
  play(() => {
    ((ann, _), (tess, _)) = (invited("ann", :analyst), invited("tess"))
    id = post_sample(ann)
    tab = invited("bo", :developer).0.open_tab("/rules/{id}")
    for word in [4, 5] {
      tess.send(Server.answers.mark(WordRef { rule_id: id, round: 1, word }, true))
    }

    tab.click("Mark unclear words")
    for word in ["Report", "loss", "30", "days.", "Report"] { tab.click(word) }
    tab.click("Done marking")
    expect tab.texts(css("mark")) == ["loss", "30", "days."]

    // Marking isn't answering, so it mustn't show as taking part.
    expect ann.send(Server.rule_page.show(id, none)).readers.is_empty()
    ann.send(Server.rounds.close(id, 1))
    expect becomes_true(5s, () => tab.texts(css(".doubts li")) == ["30 days bo, tess", "loss bo"])
    expect tab.texts(css("mark")) == ["loss", "30", "days."]
    expect tab.attribute(css("mark", text: "loss"), "style")?.contains("47%") == true
    expect tab.attribute(css("mark", text: "30"), "style")?.contains("75%") == true
    expect tess.send(Server.answers.mark(WordRef { rule_id: id, round: 1, word: 0 }, true)) fails e
      and e.message.contains("has closed")
  })
}

test "only words that can be seen are offered for marking" with test_tabs {
  play(() => {
    var rule = sample_rule()
    rule.proposal.wording = "\u{a0}Report \u{200b} it."
    id = signed_in("admin").send(Server.rounds.post(rule))
    tab = invited("bo").0.open_tab("/rules/{id}")
    tab.click("Mark unclear words")
    expect tab.texts(css(".word")) == ["Report", "it."]
    tab.click("it.")
    tab.click("Done marking")
    expect tab.texts(css("mark")) == ["it."]
  })
}
