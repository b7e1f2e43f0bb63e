// A reader takes an answer back.
import tasks
import test_tabs { BrowserTab, css }
import server/scenarios { becomes_true, checkpoint, kill, start, wait }
import ./answers { CaseRef }
import ./helpers { finish, gather, later_round, mail_counts, ready, rule_for }
import ./main { play }
import ./reminders
import ./rounds

with scenarios

test "clearing a case that has no answer changes nothing, and doesn't settle a role" {
  play(() => {
    team = gather()
    id = team.ann.post(rule_for([]))
    team.tess.answer(id, "-b")
    for reader in [copy team.tess, copy team.tom] { reader.clear(id, 0) }
    team.admin.set_role(team.tom, :developer)
    finish(id, [team.tom])
    readers = team.ann.page(id).readers
    expect readers.map(it => (it.role, it.answered)) == [(:developer, 2), (:tester, 1)]
  })
}

test "a reader who clears their only answer still counts in the role that they gave it in" {
  play(() => {
    team = gather()
    id = team.ann.post(rule_for([]))
    team.tom.answer(id, "b-")
    team.tom.clear(id, 0)
    team.admin.set_role(team.tom, :developer)
    kill()
    start([])
    finish(id, [team.tom])
    readers = team.ann.page(id).readers
    expect readers.map(it => (it.role, it.answered)) == [(:tester, 2)]
  })
}

test "only a reader clears, and only a case of a round that's open" {
  play(() => {
    team = gather()
    id = team.ann.post(rule_for([]))
    team.tom.answer(id, "b-")
    expect team.ann.clear(id, 0) fails e and e.kind is :forbidden
    expect team.tom.clear(id, each(-1, 2)) fails e and e.message == "There's no such case."
    expect team.ann.close(id) is :misread
    expect team.tom.clear(id, 0) fails e
      and e.message == "This round has closed, so that wasn't saved."
  })
}

test "a cleared answer doesn't bind what a later round intends" {
  play(() => {
    team = gather()
    id = team.ann.post(rule_for([]))
    finish(id, [team.dev])
    team.dev.clear(id, 0)
    team.ann.close(id)
    var again = later_round(2)
    again.cases[0].intended = 1
    again.cases[1].intended = 0
    expect team.ann.send(Server.rounds.reword(id, 1, again)) fails e
      and e.message.starts_with("Case 2 was answered differently")
    again.cases[1].intended = 1
    team.ann.send(Server.rounds.reword(id, 1, again))
  })
}

test "of two clearings and a closing at once, the verdict goes by what was saved" {
  set_time_limit(2m)
  play(() => {
    team = gather()
    at = CaseRef { rule_id: team.ann.post(rule_for([])), round: 1, case: 0 }
    finish(at.rule_id, [team.dev, team.tess])
    team.tom.answer(at.rule_id, "b-")
    simulate(only: [], () => {
      is_saved = tasks.map_index(3, i => {
        reply = if i == 1 {
          team.ann.post_call(Server.rounds.close(at.rule_id, 1))
        } else {
          team.tom.post_call(Server.answers.choose(at, none))
        }

        reply.status() == 200
      })

      is_cleared = is_saved[0] or is_saved[2]
      expect team.ann.page(at.rule_id).stage is :closed(shown)
        and shown.verdict == (if is_cleared { :understood } else { :misread })
        and shown.cases[0].finding.answered == if is_cleared { 2 } else { 3 }
    })
  })
}

// ## Through the page

fn ticked(tab: BrowserTab) -> Int { tab.count(css(".outcome input:checked")) }

test "an outcome that was brushed and then cleared doesn't spoil the round" with test_tabs {
  play(() => {
    team = gather()
    id = team.ann.post(rule_for([]))
    finish(id, [team.dev, team.tess])
    tab = team.tom.open_tab("/rules/{id}")
    expect tab.count(css(".clear-answer")) == 0
    tab.click("1B: Reject")
    expect tab.texts(css(".clear-answer")) == ["Clear my answer"]
    expect tab.texts(css(".turnout .name")) == ["Dev", "Tess", "Tom"]

    tab.click("Clear my answer to case 1")
    expect ticked(tab) == 0 and tab.count(css(".clear-answer")) == 0
    expect tab.is_focused(css(".case:first-of-type"))
    expect tab.texts(css(".turnout .name")) == ["Dev", "Tess"]
    expect team.tom.prompts() == ["Answer 2 cases"]

    expect team.ann.close(id) is :understood
    results = team.ann.open_tab("/rules/{id}")
    expect results.is_visible("4 of 4 answers matched the analyst's")
    expect results.texts(css(".case .badge")) == ["Read as intended", "Read as intended"]
    expect not results.has_text(css("main"), "Tom")
  })
}

test "a named reader who clears an answer is waited for again, and can be reminded" with test_tabs {
  play(() => {
    (team, since) = (gather(), checkpoint())
    id = team.ann.post(rule_for([team.dev, team.tess]))
    finish(id, [team.dev, team.tess])
    expect team.ann.prompts() == [ready] and mail_counts(since) == [1, 0, 1, 0]

    tab = team.dev.open_tab("/rules/{id}")
    tab.click("Clear my answer to case 2")
    expect mail_counts(since) == [1, 0, 1, 0]
    expect tab.texts(css(".named .answered")) == ["1 of 2", "2 of 2"]
    expect team.dev.prompts() == ["Finish: 1 of 2 answered"] and team.ann.prompts().is_empty()
    expect team.ann.send(Server.reminders.send(id, 1)) == 1
    expect mail_counts(since) == [2, 0, 1, 0]

    if each(true, false) {
      expect team.ann.close(id) is :too_few_answers
      expect becomes_true(5s, () => tab.is_visible("Dev didn't finish"))
    } else {
      tab.click("2B: Reject")
      expect team.ann.close(id) is :understood
    }
  })
}

test "a note and a mark outlast the answer that's cleared, and a restart" with test_tabs {
  play(() => {
    team = gather()
    id = team.ann.post(rule_for([team.dev, team.tess]))
    finish(id, [team.tess])
    tab = team.dev.open_tab("/rules/{id}")
    tab.click("1?: The wording doesn't say")
    tab.click("Add a note on case 1")
    tab.type("Your note on case 1", "Is day 30 in?")
    for button in ["Save note", "Mark unclear words", "within", "Clear my answer to case 1"] {
      tab.click(button)
    }

    expect tab.texts(css(".named .answered")) == ["0 of 2", "2 of 2"]
    kill()
    start([])
    tab.reload()
    expect ticked(tab) == 0
    expect tab.texts(css(".note")) == ["Is day 30 in?"] and tab.texts(css("mark")) == ["within"]

    expect team.ann.close(id) is :too_few_answers
    tab.reload()
    expect tab.texts(css("#case-1 .note")).has("Dev, developer: Is day 30 in?")
    expect tab.texts(css(".doubts li")) == ["within Dev"]
    expect tab.texts(css("#case-1 .badge")) == ["Read as intended"]
  })
}

test "an excused reader can clear an answer, and the one that's left still counts" with test_tabs {
  play(() => {
    team = gather()
    id = team.ann.post(rule_for([team.dev, team.dan, team.tess]))
    finish(id, [team.dev, team.tess])
    team.dan.answer(id, "ba")
    team.ann.excuse(id, team.dan)
    team.dan.open_tab("/rules/{id}").click("Clear my answer to case 1")
    expect team.dan.prompts().is_empty() and team.ann.prompts() == [ready]

    expect team.ann.close(id) is :misread
    tab = team.ann.open_tab("/rules/{id}")
    expect tab.is_visible("4 of 5 answers matched the analyst's")
    expect tab.texts(css(".case .badge")) == ["Read as intended", "Readers split"]
    tab.visit("/rules/{id}/reword")
    expect tab.texts(css(".chip")) == ["Dev (developer) ×", "Tess (tester) ×"]
  })
}

test "a second tab follows a clearing, and can repeat it without an error" with test_tabs {
  play(() => {
    team = gather()
    id = team.ann.post(rule_for([]))
    finish(id, [team.tess])
    (first, second) = (team.tess.open_tab("/rules/{id}"), team.tess.open_tab("/rules/{id}"))
    is_behind = each(false, true)
    if is_behind { second.set_network(:offline) }
    first.click("Clear my answer to case 1")
    if is_behind {
      second.click("Clear my answer to case 1")
      second.set_network(:ok)
    }

    expect becomes_true(20s, () => second.texts(css(".tally")) == ["1 of 2 answered"])
    for tab in [first, second] {
      expect ticked(tab) == 1 and tab.is_checked("2B: Reject")
      expect tab.texts(css(".turnout small")) == ["1 of 2"]
      expect tab.texts(css("[role=alert]")).all(text => text.is_empty())
    }
  })
}

test "an answer that's cleared at once stays cleared, whatever the network does" with test_tabs {
  play(() => {
    team = gather()
    tab = team.tom.open_tab("/rules/{team.ann.post(rule_for([]))}")
    tab.set_network(each(:lost_request(1), :lost_reply(1), :late_request(5s), :repeat(5s)))
    tab.click("1B: Reject")
    tab.click("Clear my answer to case 1")
    wait(45s)
    tab.reload()
    expect ticked(tab) == 0 and tab.texts(css(".tally")) == ["0 of 2 answered"]
  })
}

test "a clearing shows at once, and goes back if it can't be saved" with test_tabs {
  play(() => {
    team = gather()
    id = team.ann.post(rule_for([]))
    finish(id, [team.tom])
    tab = team.tom.open_tab("/rules/{id}")
    tab.set_network(:offline)
    tab.click("Clear my answer to case 1")
    expect not tab.is_checked("1A: Accept") and tab.texts(css(".tally")) == ["Saving your answers…"]
    wait(1m)
    expect tab.is_checked("1A: Accept") and tab.is_visible("Clear my answer to case 1")
    expect tab.texts(css("[role=alert]")).any(text => text.contains("The server can't be reached"))
  })
}
