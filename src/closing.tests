// Closing a round: who may, what it races with, and the question that's asked first.
import calls { Edit }
import tasks
import test_tabs { BrowserTab, css }
import server/scenarios { wait }
import ./answers { CaseRef }
import ./helpers { Team, finish, first_admin, gather, rule_for, sample_rule }
import ./main { play }
import ./rounds

with scenarios

test "only its analyst or an admin can close a round, and only once" {
  play(() => {
    team = gather()
    id = team.ann.post(sample_rule())
    expect team.admin.invite("Bo", each(:analyst, :developer)).close(id) fails e
      and e.message == "Only this rule's analyst or an admin can close its round."
    expect team.ann.close(id, round: 2) fails e and e.message == "There's no such round."
    team.admin.close(id)
    expect team.ann.close(id) fails e and e.message == "This round has already been closed."
    expect team.ann.results(id).closed_by == "Admin"
  })
}

test "a round is judged by its own answers, and not by another rule's" {
  play(() => {
    team = gather()
    ids = [team.ann.post(sample_rule()), team.ann.post(sample_rule()), team.ann.post(sample_rule())]
    for i, testers_answers in ["abc", "ab-", "abb"] {
      team.dev.answer(ids[i], "abc")
      team.tess.answer(ids[i], testers_answers)
    }

    for id in ids { team.ann.close(id) }
    expect ids.map(id => team.ann.results(id).verdict) == [:understood, :too_few_answers, :misread]
  })
}

test "nobody can answer or add a note once the round has closed" {
  play(() => {
    team = gather()
    id = team.ann.post(sample_rule())
    team.ann.close(id)
    too_late = "This round has closed, so that wasn't saved."
    expect team.tess.answer(id, "a") fails e and e.message == too_late
    at = CaseRef { rule_id: id, round: 1, case: 0 }
    expect team.tess.send(Server.answers.explain(at, Edit.of("", "Hm"))) fails e
      and e.message == too_late
  })
}

test "a reader whose answer comes too late is told, and gets the results" with test_tabs {
  play(() => {
    team = gather()
    id = team.ann.post(sample_rule())
    tab = team.tess.open_tab("/rules/{id}")
    expect not tab.is_visible("Close the round")
    tab.set_network(:late_request(1s))
    tab.click("1A: Accept")
    team.ann.close(id)
    wait(5s)
    expect tab.has_text(css("body"), "This round has closed, so that wasn't saved.")
    expect tab.is_visible("Too few answers to tell")
  })
}

test "answers that race the closing are either counted or refused" {
  set_time_limit(2m)
  play(() => {
    admin = first_admin()
    ann = admin.invite("Ann", :analyst)
    (dev, tess) = (admin.invite("Dev", :developer), admin.invite("Tess", :tester))
    id = ann.post(sample_rule())
    dev.answer(id, "ab-")
    tess.answer(id, "ab-")
    last_case = CaseRef { rule_id: id, round: 1, case: 2 }
    simulate(only: [], () => {
      is_saved = tasks.map_index(3, i => {
        reply = match i {
          0 => dev.post_call(Server.answers.choose(last_case, :outcome(2)))
          1 => ann.post_call(Server.rounds.close(id, 1))
          else => tess.post_call(Server.answers.choose(last_case, :outcome(2)))
        }

        reply.status() == 200
      })

      shown = ann.results(id)
      expect shown.cases[2].finding.answered == is_saved.count(it => it) - 1
      expect (shown.verdict is :understood) == is_saved.all(it => it)
    })
  })
}

test "of two closings and a changed answer at once, the verdict goes by what was saved" {
  set_time_limit(2m)
  play(() => {
    admin = first_admin()
    tess = admin.invite("Tess", :tester)
    at = CaseRef { rule_id: admin.post(sample_rule()), round: 1, case: 0 }
    tess.answer(at.rule_id, "a")
    simulate(only: [], () => {
      is_saved = tasks.map_index(3, i => {
        reply = if i == 0 {
          tess.post_call(Server.answers.choose(at, :outcome(1)))
        } else {
          admin.post_call(Server.rounds.close(at.rule_id, 1))
        }

        reply.status() == 200
      })

      shown = admin.results(at.rule_id)
      expect is_saved[1] != is_saved[2]
      expect shown.verdict == if is_saved[0] { :misread } else { :too_few_answers }
      first = shown.cases[0]
      expect (first.intent.outcome, first.finding.answered, first.finding.matching)
        == (0, 1, Int(not is_saved[0]))
    })
  })
}

test "a round is closed once, with its verdict, even if the server crashes or its disk fails" {
  set_time_limit(2m)
  play(() => {
    admin = first_admin()
    ann = admin.invite("Ann", :analyst)
    id = ann.post(sample_rule())
    admin.invite("Dev", :developer).answer(id, "abc")
    admin.invite("Tess", :tester).answer(id, "abc")
    same_call = ann.client.with_header("idempotency-key", "closing")
    _ = simulate(() => same_call.post_call(Server.rounds.close(id, 1)))
    same_call.send(Server.rounds.close(id, 1))
    expect ann.results(id).verdict is :understood
  })
}

// ## "Close round 1?"

const no_warning =
  "Everyone will see the answers and the intended outcomes, and nobody can answer after that."

fn warning(gaps: Str) -> Text {
  "{gaps}, so the rule can't count as understood. {no_warning}"
}

fn ask_to_close(team: Team, id: Str) -> BrowserTab {
  tab = team.ann.open_tab("/rules/{id}")
  tab.click("Close the round")
  tab
}

// What the question says, once the screen has had time to follow.
fn question(tab: BrowserTab) -> Text {
  wait(2s)
  tab.texts(css("dialog p")).join(" ")
}

test "the analyst is warned before she closes a round that lacks a tester" with test_tabs {
  play(() => {
    team = gather()
    id = team.ann.post(sample_rule())
    team.dev.answer(id, "abc")
    team.tess.answer(id, "ab-")
    tab = team.ann.open_tab("/rules/{id}")
    tab.click("Close the round")
    expect tab.has_text(css("dialog"), "No tester has answered every case")
    tab.click("Close it")
    expect tab.is_visible("Too few answers to tell")
    expect tab.texts(css(".verdict .unmet")) == ["No tester answered every case"]
  })
}

test "the analyst is told which named reader hasn't finished, before and after" with test_tabs {
  play(() => {
    team = gather()
    id = team.ann.post(rule_for([team.tess, team.dev, team.dan]))
    finish(id, [team.dev, team.tess])
    team.tom.answer(id, "a-")
    tab = team.ann.open_tab("/rules/{id}")
    tab.click("Close the round")
    expect tab.has_text(
      css("dialog"),
      "Dan hasn't finished, so the rule can't count as understood.",
    )
    tab.click("Close it")
    expect tab.is_visible("Too few answers to tell")
    expect tab.texts(css(".verdict .unmet")) == ["Dan didn't finish"]
    expect tab.count(css(".excused")) == 0
  })
}

test "the question and the results keep the excused apart from those who haven't finished"
    with test_tabs {
  play(() => {
    team = gather()
    id = team.ann.post(rule_for([team.dev, team.dan, team.tess]))
    team.dan.answer(id, "a-")
    for reader in [team.dan, team.tess] { team.ann.excuse(id, reader) }
    for reader in [team.tess, team.tom] { team.ann.name(id, reader) }
    tab = team.ann.open_tab("/rules/{id}")
    tab.click("Close the round")
    expect tab.has_text(css("dialog"), "Dev, Tess and Tom haven't finished. No developer or tester")
    tab.click("Close it")
    expect tab.texts(css(".verdict li")).has("Dev, Tess and Tom didn't finish")
    expect tab.texts(css(".excused")) == ["Excused: Dan"]
  })
}

test "an excused reader's finish counts for his role, though others of it are still waited for"
    with test_tabs {
  play(() => {
    team = gather()
    id = team.ann.post(rule_for([team.dev, team.dan, team.tess, team.tom]))
    finish(id, [team.dan, team.tess])
    team.tom.answer(id, "a-")
    team.ann.excuse(id, team.dan)
    expect team.ann.prompts().is_empty()

    tab = team.admin.open_tab("/rules/{id}")
    tab.click("Close the round")
    expect question(tab) == warning("Dev and Tom haven't finished")
    tab.click("Close it")
    expect tab.texts(css(".verdict :is(h2, li, .excused)")) == [
      "Too few answers to tell",
      "1 developer answered every case",
      "1 tester answered every case",
      "Dev and Tom didn't finish",
      "5 of 5 answers matched the analyst's",
      "Excused: Dan",
    ]
  })
}

test "the analyst's screens are the same whether an excused reader was right or wrong"
    with test_tabs {
  play(() => {
    (team, by_dan) = (gather(), each("a-", "b-"))
    id = team.ann.post(rule_for([team.dev, team.dan, team.tess]))
    finish(id, [team.dev, team.tess])
    team.dan.answer(id, by_dan)
    team.admin.set_disabled(team.dan, true)
    tab = team.ann.open_tab("/rules/{id}")
    tab.click("Excuse Dan")
    expect tab.texts(css(".named .answered")) == ["1 of 2", "2 of 2", "2 of 2"]
    tab.click("Close the round")
    expect not tab.has_text(css("dialog"), "understood")
    tab.click("Close it")
    expect tab.is_visible("Everyone read it alike") == (by_dan == "a-")
    expect tab.texts(css(".verdict li")).has("Every named reader who wasn't excused finished")
    expect tab.texts(css(".excused")) == ["Excused: Dan"]
  })
}

test "the question warns of an answer that's cleared while it's showing, until that's back"
    with test_tabs {
  play(() => {
    team = gather()
    id = team.ann.post(rule_for([team.dev, team.tess]))
    finish(id, [team.dev, team.tess])
    tab = ask_to_close(team, id)
    expect question(tab) == no_warning
    team.dev.clear(id, 1)
    expect question(tab) == warning("Dev hasn't finished. No developer has answered every case")
    team.dev.answer(id, "-b")
    expect question(tab) == no_warning
    tab.click("Close it")
    expect tab.is_visible("Everyone read it alike")
  })
}

test "the question follows a round with nobody named, and Cancel leaves it open" with test_tabs {
  play(() => {
    team = gather()
    id = team.ann.post(rule_for([]))
    finish(id, [team.dev, team.tess])
    tab = ask_to_close(team, id)
    team.tess.clear(id, 1)
    expect question(tab) == warning("No tester has answered every case")
    tab.click("Cancel")
    expect tab.count(css("dialog")) == 0
    expect team.ann.statuses(id) == [:open]
  })
}

type Who = Int where 0 <= it < 4
type Change = finish(Who) | clear(Who) | name(Who) | excuse(Who)
type Changes = List<Change> where it.size <= 6

test "whatever changes, the question says what it would if it were asked afresh" (
  changes: Changes,
  is_anyone_named: Bool,
) with test_tabs {
  set_time_limit(3m)
  play(() => {
    team = gather()
    readers = [copy team.dev, copy team.tess, copy team.dan, copy team.tom]
    id = team.ann.post(rule_for(if is_anyone_named { readers[..2] } else { [] }))
    finish(id, readers[..2])
    (tab, other_tab) = (ask_to_close(team, id), ask_to_close(team, id))
    for change in changes {
      other_tab.click("Cancel")
      match change {
        :finish(who) => readers[who].answer(id, "ab")
        :clear(who) => readers[who].clear(id, 1)
        :name(who) => if is_anyone_named { team.ann.name(id, readers[who]) }
        :excuse(who) => if is_anyone_named {
          team.ann.name(id, readers[who])
          team.ann.excuse(id, readers[who])
        }
      }

      showing = question(tab)
      other_tab.click("Close the round")
      expect showing == question(other_tab)
    }
  })
}

test "the question about one round never closes the next" with test_tabs {
  play(() => {
    team = gather()
    id = team.ann.post(rule_for([]))
    tab = ask_to_close(team, id)

    // If it's offline meanwhile, the screen goes straight from one open round to another.
    tab.set_network(each(:ok, :offline), optional: true)
    team.admin.close(id)
    wait(2s)
    team.ann.reword(id, 1, "Report it soon.")
    tab.set_network(:ok)
    wait(1m)
    expect tab.has_text(css("hgroup"), "Round 2")
    if tab.count(css("dialog")) > 0 { tab.click("Close it") }
    expect team.ann.statuses(id) == [:too_few_answers, :open]
  })
}

test "the question starts on Cancel, and Escape or Back declines it" with test_tabs {
  play(() => {
    team = gather()
    id = team.ann.post(rule_for([]))
    tab = team.ann.open_tab("/")
    tab.click(css("td .row-link"))
    tab.click("Close the round")
    expect tab.is_focused("Cancel")
    if each(false, true) {
      tab.back()
    } else {
      tab.press("escape")
      expect tab.is_focused("Close the round")
    }

    expect tab.count(css("dialog")) == 0
    expect team.ann.statuses(id) == [:open]
  })
}
