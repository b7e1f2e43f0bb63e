// Named readers, through the page.
import test_tabs { BrowserTab, css }
import server/scenarios { becomes_true, wait }
import ./main { play }
import ./people
import ./team { finish, gather }

with scenarios, test_tabs

fn rows(tab: BrowserTab, list: Str) -> List<Text> {
  tab.texts(css(".{list} :is(.name, .badge, .answered)"))
}

test "everyone sees who's named, and the analyst is told who hasn't finished" {
  play(() => {
    team = gather()
    id = team.post([team.tess, team.dev, team.dan])
    watcher = team.tom.client.open_tab("/rules/{id}")
    expect rows(watcher, "named")
      == ["Dan Developer", "0 of 2", "Dev Developer", "0 of 2", "Tess Tester", "0 of 2"]
    expect watcher.count(css(".roster button")) == 0
    expect team.admin.open_tab("/rules/{id}").count(css(".roster button")) == 0

    finish(id, [team.dev, team.tess])
    team.tom.answer(id, "a-")
    tab = team.ann.client.open_tab("/rules/{id}")
    expect tab.texts(css(".named .answered")) == ["0 of 2", "2 of 2", "2 of 2"]
    expect rows(tab, "others") == ["Tom Tester", "1 of 2"]
    tab.click("Close the round")
    expect tab.has_text(
      css("dialog"),
      "Dan hasn't finished, so the rule can't count as understood.",
    )
    tab.click("Close it")
    expect tab.is_visible("Too few answers to tell")
    expect tab.texts(css(".verdict .unmet")) == ["Dan didn't finish"]
    expect tab.count(css(".excused")) == 0
  })
}

test "the analyst excuses a reader, names another, and the results keep the excused apart" {
  play(() => {
    team = gather()
    id = team.post([team.dev, team.dan, team.tess])
    team.dan.answer(id, "a-")
    tab = team.ann.client.open_tab("/rules/{id}")
    for button in ["Excuse Dan", "Excuse Tess", "Name again: Tess", "Name another"] {
      wait(1s)
      tab.click(button)
    }

    expect tab.texts(css("dialog option")) == ["Choose someone", "Tom (tester)"]
    tab.type("Reader", "Tom (tester)")
    tab.click("Name them")
    expect rows(tab, "named")[..3] == ["Dan Developer", "Excused", "1 of 2"]
    expect tab.count(css(".named li")) == 4 and tab.count(css(".named .badge")) == 1

    tab.click("Close the round")
    expect tab.has_text(css("dialog"), "Dev, Tess and Tom haven't finished. No developer or tester")
    tab.click("Close it")
    expect tab.texts(css(".verdict li")).has("Dev, Tess and Tom didn't finish")
    expect tab.texts(css(".excused")) == ["Excused: Dan"]
  })
}

test "the analyst's screens are the same whether an excused reader was right or wrong" {
  play(() => {
    (team, by_dan) = (gather(), each("a-", "b-"))
    id = team.post([team.dev, team.dan, team.tess])
    finish(id, [team.dev, team.tess])
    team.dan.answer(id, by_dan)
    team.admin.send(Server.people.set_disabled(team.dan.id, true))
    tab = team.ann.client.open_tab("/rules/{id}")
    tab.click("Excuse Dan")
    expect tab.texts(css(".named .answered")) == ["1 of 2", "2 of 2", "2 of 2"]
    tab.click("Close the round")
    expect not tab.has_text(css("dialog"), "understood")
    tab.click("Close it")
    expect tab.is_visible("Everyone read it alike") == (by_dan == "a-")
    expect tab.texts(css(".verdict li")).has("Every named reader who wasn't excused finished")
    expect tab.texts(css(".excused")) == ["Excused: Dan"]
  })
}

test "a named reader is listed in the role that they count in, once they've answered" {
  play(() => {
    team = gather()
    id = team.post([team.dev, team.tess, team.tom])
    team.admin.send(Server.people.set_role(team.tom.id, :developer))
    tab = team.ann.client.open_tab("/rules/{id}")
    expect tab.texts(css(".named .name")) == ["Dev Developer", "Tess Tester", "Tom Tester"]
    team.tom.answer(id, "a-")
    expect becomes_true(5s, () => {
      tab.texts(css(".named .name")) == ["Dev Developer", "Tom Developer", "Tess Tester"]
    })
  })
}
