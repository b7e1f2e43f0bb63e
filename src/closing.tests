// The question that an analyst is asked before she closes a round.
import test_tabs { BrowserTab, css }
import server/scenarios { wait }
import ./main { play }
import ./rule_page
import ./team { Team, finish, gather }

with scenarios, test_tabs

const no_warning =
  "Everyone will see the answers and the intended outcomes, and nobody can answer after that."

fn warning(gaps: Str) -> Text {
  "{gaps}, so the rule can't count as understood. {no_warning}"
}

fn ask_to_close(team: Team, id: Str) -> BrowserTab {
  tab = team.ann.client.open_tab("/rules/{id}")
  tab.click("Close the round")
  tab
}

// What the question says, once the screen has had time to follow.
fn question(tab: BrowserTab) -> Text {
  wait(2s)
  tab.texts(css("dialog p")).join(" ")
}

test "the question warns of an answer that's cleared while it's showing, until that's back" {
  play(() => {
    team = gather()
    id = team.post([team.dev, team.tess])
    finish(id, [team.dev, team.tess])
    tab = ask_to_close(team, id)
    expect question(tab) == no_warning
    team.dev.clear(id, 1)
    expect question(tab) == warning("Dev hasn't finished. No developer has answered every case")
    team.dev.answer(id, "-b")
    expect question(tab) == no_warning
    tab.click("Close it")
    expect tab.is_visible("Everyone read it alike")
  })
}

test "the question follows a round with nobody named, and Cancel leaves it open" {
  play(() => {
    team = gather()
    id = team.post([])
    finish(id, [team.dev, team.tess])
    tab = ask_to_close(team, id)
    team.tess.clear(id, 1)
    expect question(tab) == warning("No tester has answered every case")
    tab.click("Cancel")
    expect tab.count(css("dialog")) == 0
    expect team.ann.client.send(Server.rule_page.show(id, none)).statuses == [:open]
  })
}
