// The question that an analyst is asked before she closes a round.
import test_tabs { BrowserTab, css }
import server/scenarios { wait }
import ./helpers { Team, finish, gather, rule_for }
import ./main { play }

with scenarios, test_tabs

const no_warning =
  "Everyone will see the answers and the intended outcomes, and nobody can answer after that."

fn warning(gaps: Str) -> Text {
  "{gaps}, so the rule can't count as understood. {no_warning}"
}

fn ask_to_close(team: Team, id: Str) -> BrowserTab {
  tab = team.ann.open_tab("/rules/{id}")
  tab.click("Close the round")
  tab
}

// What the question says, once the screen has had time to follow.
fn question(tab: BrowserTab) -> Text {
  wait(2s)
  tab.texts(css("dialog p")).join(" ")
}

test "the question warns of an answer that's cleared while it's showing, until that's back" {
  play(() => {
    team = gather()
    id = team.ann.post(rule_for([team.dev, team.tess]))
    finish(id, [team.dev, team.tess])
    tab = ask_to_close(team, id)
    expect question(tab) == no_warning
    team.dev.clear(id, 1)
    expect question(tab) == warning("Dev hasn't finished. No developer has answered every case")
    team.dev.answer(id, "-b")
    expect question(tab) == no_warning
    tab.click("Close it")
    expect tab.is_visible("Everyone read it alike")
  })
}

test "the question follows a round with nobody named, and Cancel leaves it open" {
  play(() => {
    team = gather()
    id = team.ann.post(rule_for([]))
    finish(id, [team.dev, team.tess])
    tab = ask_to_close(team, id)
    team.tess.clear(id, 1)
    expect question(tab) == warning("No tester has answered every case")
    tab.click("Cancel")
    expect tab.count(css("dialog")) == 0
    expect team.ann.statuses(id) == [:open]
  })
}

type Who = Int where 0 <= it < 4
type Change = finish(Who) | clear(Who) | name(Who) | excuse(Who)
type Changes = List<Change> where it.size <= 6

test "whatever changes, the question says what it would if it were asked afresh" (
  changes: Changes,
  is_anyone_named: Bool,
) {
  set_time_limit(3m)
  play(() => {
    team = gather()
    readers = [copy team.dev, copy team.tess, copy team.dan, copy team.tom]
    id = team.ann.post(rule_for(if is_anyone_named { readers[..2] } else { [] }))
    finish(id, readers[..2])
    (tab, other_tab) = (ask_to_close(team, id), ask_to_close(team, id))
    for change in changes {
      other_tab.click("Cancel")
      match change {
        :finish(who) => readers[who].answer(id, "ab")
        :clear(who) => readers[who].clear(id, 1)
        :name(who) => if is_anyone_named { team.ann.name(id, readers[who]) }
        :excuse(who) => if is_anyone_named {
          team.ann.name(id, readers[who])
          team.ann.excuse(id, readers[who])
        }
      }

      showing = question(tab)
      other_tab.click("Close the round")
      expect showing == question(other_tab)
    }
  })
}

test "the question about one round never closes the next" {
  play(() => {
    team = gather()
    id = team.ann.post(rule_for([]))
    tab = ask_to_close(team, id)

    // If it's offline meanwhile, the screen goes straight from one open round to another.
    tab.set_network(each(:ok, :offline), optional: true)
    team.admin.close(id)
    wait(2s)
    team.ann.reword(id, 1, "Report it soon.")
    tab.set_network(:ok)
    wait(1m)
    expect tab.has_text(css("hgroup"), "Round 2")
    if tab.count(css("dialog")) > 0 { tab.click("Close it") }
    expect team.ann.statuses(id) == [:too_few_answers, :open]
  })
}

test "the question starts on Cancel, and Escape or Back declines it" {
  play(() => {
    team = gather()
    id = team.ann.post(rule_for([]))
    tab = team.ann.open_tab("/")
    tab.click(css("td .row-link"))
    tab.click("Close the round")
    expect tab.is_focused("Cancel")
    if each(false, true) {
      tab.back()
    } else {
      tab.press("escape")
      expect tab.is_focused("Close the round")
    }

    expect tab.count(css("dialog")) == 0
    expect team.ann.statuses(id) == [:open]
  })
}
