import calls { Edit }
import tasks
import test_tabs { BrowserTab, css }
import server/scenarios { becomes_true, kill, start, wait }
import ./answers
import ./helpers { Person, first_admin, gather, sample_rule }
import ./main { play }

with scenarios

test "a reader's choices and notes can be changed, and outlast a crash" {
  play(() => {
    team = gather()
    id = team.ann.post(sample_rule())
    team.dev.answer(id, "ab-")
    team.dev.answer(id, "?--")
    _ = team.dev.send(Server.answers.explain(at(id, 2), Edit.of("", "Which loss?")))
    kill()
    start([])
    expect team.dev.page(id).stage is :answering(own)
      and own.answers.map(it => it.choice) == [some(:cannot_tell), some(:outcome(1)), none]
      and own.answers.map(it => copy it.note) == ["", "", "Which loss?"]
  })
}

test "a choice, a note and a mark that are sent at once are all kept" {
  set_time_limit(2m)
  play(() => {
    admin = first_admin()
    (id, tess) = (admin.post(sample_rule()), admin.invite("Tess", :tester))
    simulate(only: [], () => {
      _ = tasks.map_index(4, i => match i {
        0 => _ = tess.send(Server.answers.explain(at(id, 0), Edit.of("", "Hm")))
        1 => tess.mark(id, 2)
        else => tess.send(Server.answers.choose(at(id, i - 2), :outcome(1)))
      })

      expect tess.page(id).stage is :answering(own)
        and own.answers.map(it => it.choice) == [some(:outcome(1)), some(:outcome(1)), none]
        and own.answers[0].note == "Hm"
        and own.marked_words == [2]
    })
  })
}

test "an analyst can't answer, and can't answer her own round even as a developer" {
  play(() => {
    team = gather()
    id = team.ann.post(sample_rule())
    expect team.admin.invite("Amy", :analyst).answer(id, "a") fails e
      and e.message == "Only developers and testers can answer."
    team.admin.set_role(team.ann, :developer)
    expect team.ann.answer(id, "a") fails e
      and e.message == "You can't answer a round that you opened."
  })
}

test "a reader whose role changes still counts once, in the role of their first answer" {
  play(() => {
    team = gather()
    id = team.ann.post(sample_rule())
    team.dev.answer(id, "a--")
    team.admin.set_role(team.dev, :tester)
    team.dev.answer(id, "abc")
    readers = team.ann.page(id).readers
    expect readers.map(it => (it.role, it.answered)) == [(:developer, 3)]
  })
}

test "two developers can't pass a rule because one of them marked a word as a tester" {
  play(() => {
    team = gather()
    id = team.ann.post(sample_rule())
    team.tess.mark(id, 0)
    team.admin.set_role(team.tess, :developer)
    team.tess.answer(id, "abc")
    team.dev.answer(id, "abc")
    team.ann.close(id)
    page = team.ann.page(id)
    expect page.statuses == [:too_few_answers]
    expect page.readers.map(it => it.role) == [:developer, :developer]
    expect page.stage is :closed(shown) and shown.doubts.marks_by_word[0] == 1
  })
}

test "an answer to a round, a case, an outcome or a word that isn't there is refused" {
  play(() => {
    team = gather()
    id = team.ann.post(sample_rule())
    expect team.tess.answer(id, "a", round: 2) fails e and e.message == "There's no such round."
    for number in [-1, 3] {
      expect team.tess.send(Server.answers.choose(at(id, number), :outcome(0))) fails e
        and e.message == "There's no such case."
      expect team.tess.send(Server.answers.explain(at(id, number), Edit.of("", "Hm"))) fails e
        and e.message == "There's no such case."
      expect team.tess.send(Server.answers.choose(at(id, 2), :outcome(number))) fails e
        and e.message == "That isn't one of this case's outcomes."
    }

    for word in [-1, 6] {
      expect team.tess.mark(id, word) fails e and e.message == "There's no such word."
    }

    expect team.ann.page(id).readers.is_empty()
  })
}

fn at(id: Str, case: Int) -> CaseRef { CaseRef { rule_id: id, round: 1, case } }

// ## Through the page

test "a reader answers each case, adds a note, and finds it all again" with test_tabs {
  play(() => {
    team = gather()
    id = team.ann.post(sample_rule())
    tab = team.dev.open_tab("/rules/{id}")
    expect tab.texts(css(".tally")) == ["0 of 3 answered"] and not tab.is_visible("Intended")
    tab.click("1B: Reject")
    tab.click("1A: Accept")
    tab.click("3?: The wording doesn't say")
    expect tab.texts(css(".tally")) == ["2 of 3 answered"]
    tab.click("Add a note on case 3")
    tab.type("Your note on case 3", "When is the loss?")
    tab.click("Save note")
    tab.click("2B: Reject")
    tab.reload()
    expect tab.has_text(css(".tally"), "All your answers are saved.")
    expect tab.is_checked("1A: Accept") and not tab.is_checked("1B: Reject")
    expect tab.is_checked("3?: The wording doesn't say") and tab.is_visible("When is the loss?")
  })
}

test "a reader's last choice is the one that's kept, whatever the network does" with test_tabs {
  play(() => {
    team = gather()
    id = team.ann.post(sample_rule())
    tab = team.tess.open_tab("/rules/{id}")
    tab.set_network(each(:lost_request(1), :lost_reply(1), :late_request(5s), :repeat(5s)))
    tab.click("1A: Accept")
    tab.click("1B: Reject")
    wait(45s)
    tab.reload()
    expect tab.is_checked("1B: Reject")
  })
}

test "a choice that can't be saved goes back, and isn't counted" with test_tabs {
  play(() => {
    team = gather()
    id = team.ann.post(sample_rule())
    tab = team.tess.open_tab("/rules/{id}")
    tab.set_network(:offline)
    tab.click("1A: Accept")
    expect tab.is_checked("1A: Accept") and tab.texts(css(".tally")) == ["0 of 3 answered"]
    wait(1m)
    expect not tab.is_checked("1A: Accept")
    expect tab.has_text(css("body"), "The server can't be reached")
  })
}

test "a reader who changes an answer isn't told that it's saved until it is" with test_tabs {
  play(() => {
    team = gather()
    id = team.ann.post(sample_rule())
    team.tess.answer(id, "abc")
    tab = team.tess.open_tab("/rules/{id}")
    tab.set_network(:offline)
    tab.click("1B: Reject")
    expect tab.is_checked("1B: Reject") and tab.texts(css(".tally")) == ["Saving your answers…"]
    tab.set_network(:ok)
    expect becomes_true(20s, () => tab.has_text(css(".tally"), "All your answers are saved."))
    expect tab.is_checked("1B: Reject")
  })
}

type Mishap = none_at_all | offline | lost_request | lost_reply | late_request
type Attempt { case: Int where 0 <= it < 3, is_clearing: Bool, mishap: Mishap, pause: u8 }
type Attempts = List<Attempt> where 1 <= it.size <= 4

test "whenever the page says that all is saved, the server has what's ticked" (attempts: Attempts)
    with test_tabs {
  set_time_limit(2m)
  play(() => {
    admin = first_admin()
    (id, tess) = (admin.post(sample_rule()), admin.invite("Tess", :tester))
    tess.answer(id, "aba")
    tab = tess.open_tab("/rules/{id}")
    for attempt in attempts {
      tab.set_network(match attempt.mishap {
        :none_at_all => :ok
        :offline => :offline
        :lost_request => :lost_request(1)
        :lost_reply => :lost_reply(1)
        :late_request => :late_request(5s)
      })

      other = if tab.is_checked(label(attempt.case, 0)) { 1 } else { 0 }
      if attempt.is_clearing { tab.click("Clear my answer to case {attempt.case + 1}") }
      tab.click(label(attempt.case, other))
      wait(200ms * Int(attempt.pause))
      if tab.has_text(css(".tally"), "are saved") { expect_saved_as_ticked(tess, id, tab) }
    }

    tab.set_network(:ok)
    wait(1m)
    expect tab.has_text(css(".tally"), "are saved")
    expect_saved_as_ticked(tess, id, tab)
  })
}

fn expect_saved_as_ticked(reader: Person, id: Str, tab: BrowserTab) {
  :answering(own) = reader.page(id).stage else panic("it's open")
  for case, saved in own.answers {
    expect saved.choice is some(:outcome(position)) and tab.is_checked(label(case, position))
  }
}

fn label(case: Int, position: Int) -> Text { "{case + 1}{["A: Accept", "B: Reject"][position]}" }

test "readers mark unclear words, and the results say who marked which" with test_tabs {
  play(() => {
    team = gather()
    id = team.ann.post(sample_rule())
    tab = team.dev.open_tab("/rules/{id}")
    for word in [4, 5] { team.tess.mark(id, word) }

    tab.click("Mark unclear words")
    for word in ["Report", "loss", "30", "days.", "Report"] { tab.click(word) }
    tab.click("Done marking")
    expect tab.texts(css("mark")) == ["loss", "30", "days."]

    // Marking isn't answering, so it mustn't show as taking part.
    expect team.ann.page(id).readers.is_empty()
    team.ann.close(id)
    expect becomes_true(5s, () => tab.texts(css(".doubts li")) == ["30 days Dev, Tess", "loss Dev"])
    expect tab.texts(css("mark")) == ["loss", "30", "days."]
    expect tab.attribute(css("mark", text: "loss"), "style")?.contains("47%") == true
    expect tab.attribute(css("mark", text: "30"), "style")?.contains("75%") == true
    expect team.tess.mark(id, 0) fails e and e.message.contains("has closed")
  })
}

test "only words that can be seen are offered for marking" with test_tabs {
  play(() => {
    team = gather()
    var rule = sample_rule()
    rule.proposal.wording = "\u{a0}Report \u{200b} it."
    id = team.admin.post(rule)
    tab = team.tess.open_tab("/rules/{id}")
    tab.click("Mark unclear words")
    expect tab.texts(css(".word")) == ["Report", "it."]
    tab.click("it.")
    tab.click("Done marking")
    expect tab.texts(css("mark")) == ["it."]
  })
}
