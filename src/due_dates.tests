import calls { Edit }
import test_tabs { BrowserTab, css }
import time
import server/scenarios { becomes_true, checkpoint, kill, move_clock, start, wait }
import ./due_dates
import ./helpers { finish, gather, march, ready, rule_for }
import ./main { play }

with scenarios

// A scene starts on 1 March.
const yesterday = time.Date.of(2027, 2, 28)
const has_passed = "The due date has passed."

test "a round can be due today, but not yesterday" {
  play(() => {
    team = gather()
    expect team.ann.post(rule_for([team.dev, team.tess], due: yesterday)) fails e
      and e.message == has_passed
    expect team.ann.post(rule_for([], due: yesterday)) fails e and e.message == has_passed
    expect team.ann.post(rule_for([team.dev], due: yesterday)) fails e
      and e.message.starts_with("Name at least")
    expect team.ann.overview().rules.is_empty()

    id = team.ann.post(rule_for([team.dev, team.tess], due: march(1)))
    expect team.tom.page(id).round.due == march(1)
  })
}

test "only its analyst sets, moves or removes an open round's due date" {
  play(() => {
    team = gather()
    id = team.ann.post(rule_for([]))
    for other in [team.admin.invite("Amy", :analyst), copy team.dev, copy team.admin] {
      expect other.send(Server.due_dates.set(id, 1, Edit.of(none, march(5)))) fails e
        and e.kind is :forbidden
    }

    for due in [march(5), time.Date.of(9999, 12, 31), none, march(1)] {
      team.ann.set_due(id, due)
      expect team.dev.page(id).round.due == due
    }

    expect team.ann.set_due(id, yesterday) fails e and e.message == has_passed
    expect team.ann.send(Server.due_dates.set(id, 1, Edit.of(march(5), march(6)))) fails e
      and e.code == "changed_elsewhere"

    kill()
    start([])
    team.ann.close(id)
    expect team.ann.set_due(id, each(none, march(9))) fails e
      and e.message == "This round has already been closed."
    expect team.dev.page(id).round.due == march(1)
  })
}

test "a reader's list has the earliest due date first, and undated rounds last" {
  play(() => {
    team = gather()
    _ = team.ann.post(rule_for([team.dev, team.tess], title: "Old"))
    _ = team.ann.post(rule_for([team.dev, team.tess], title: "Soon", due: march(3)))
    _ = team.ann.post(rule_for([], title: "Next year", due: time.Date.of(2028, 1, 2)))
    _ = team.ann.post(rule_for([], title: "Later", due: march(20)))
    _ = team.ann.post(rule_for([], title: "New"))
    expect team.tess.overview().tasks.map(it => copy it.rule.title)
      == ["Soon", "Later", "Next year", "New", "Old"]
  })
}

// ## Through the page

fn move_clock_to(moment: Str) {
  move_clock(Duration.from_ms((time.parse(moment) else panic("not a time")).ms() - checkpoint().at))
}

fn cards(tab: BrowserTab) -> List<Text> { tab.texts(css(".task h3, .task .due span")) }

test "a round is overdue once its day has ended, until it's moved or closed" with test_tabs {
  play(() => {
    team = gather()
    _ = team.ann.post(rule_for([team.dev, team.tess], title: "X"))
    _ = team.ann.post(rule_for([team.dev, team.tess], title: "Y", due: march(5)))
    id = team.ann.post(rule_for([team.dev, team.tess], title: "Z", due: march(3)))
    move_clock_to("2027-03-03T23:59:00Z")
    (tess, ann) = (team.tess.open_tab("/"), team.ann.open_tab("/"))
    expect cards(tess) == ["Z", "Due Mar 3, 2027", "Y", "Due Mar 5, 2027", "X"]
    expect ann.is_visible("Nothing, for now.")

    // Nothing is saved at midnight, and the screens that are open still follow.
    move_clock_to("2027-03-04T00:01:00Z")
    expect becomes_true(5s, () => cards(ann) == ["Z", "Due Mar 3, 2027", "Overdue"])
    expect ann.texts(css(".task .step")) == ["Overdue. Remind its readers, or close it"]
    expect becomes_true(5s, () => {
      cards(tess) == ["Z", "Due Mar 3, 2027", "Overdue", "Y", "Due Mar 5, 2027", "X"]
    })

    page = team.tom.open_tab("/rules/{id}")
    expect page.texts(css(".deadline :is(span, button)")) == ["Due Mar 3, 2027", "Overdue"]
    if each(true, false) {
      team.ann.set_due(id, march(6))
      wait(3s)
      expect cards(tess) == ["Y", "Due Mar 5, 2027", "Z", "Due Mar 6, 2027", "X"]
      expect ann.is_visible("Nothing, for now.")
    } else {
      finish(id, [team.dev, team.tess])
      expect team.ann.prompts() == [ready] and team.ann.close(id) is :understood
      wait(3s)
    }

    expect not page.is_visible("Overdue")
  })
}

test "the analyst is told to remind an overdue round's readers only if some are named"
    with test_tabs {
  play(() => {
    team = gather()
    id = team.ann.post(rule_for([], title: "X", due: march(1)))
    _ = team.ann.post(rule_for([team.dev, team.tess], title: "Y", due: march(1)))
    expect team.ann.prompts().is_empty()

    move_clock(24h)
    (remind, move) =
      ("Overdue. Remind its readers, or close it", "Overdue. Move its date, or close it")
    tab = team.ann.open_tab("/")
    expect tab.texts(css(".task :is(h3, .step)")) == ["Y", remind, "X", move]
    tab.visit("/rules/{id}")
    expect tab.is_visible("Change the date") and not tab.is_visible("Remind")

    finish(id, [team.dev, team.tess])
    expect team.ann.prompts() == [remind, ready]
    team.tess.clear(id, 0)
    expect team.ann.prompts() == [remind, move]
  })
}

test "an overdue round waits for its own analyst, or for the admins if she has left"
    with test_tabs {
  play(() => {
    team = gather()
    _ = team.ann.post(rule_for([], due: march(1)))
    team.ann.close(team.ann.post(rule_for([], title: "Thin", due: march(1))))
    move_clock(24h)
    overdue: List<Text> = ["Late notice", "Due Mar 1, 2027", "Overdue"]
    expect cards(team.ann.open_tab("/")) == ["Thin"] + overdue
    expect cards(team.admin.open_tab("/")).is_empty()
    team.admin.set_disabled(team.ann, true)
    expect cards(team.admin.open_tab("/")) == ["Thin"] + overdue
  })
}

test "the analyst sets, moves and removes a date, and the next round starts with none"
    with test_tabs {
  play(() => {
    tab = gather().ann.open_tab("/new")
    expect tab.is_visible("The wording and cases can't be edited once the round is open.")
    tab.click("Start from an example")
    tab.type("Due date", "2027-02-28")
    tab.click("Open round 1")
    expect tab.is_visible(has_passed)
    tab.type("Due date", "2027-03-01")
    tab.click("Open round 1")
    expect tab.texts(css(".due")) == ["Due Mar 1, 2027"]

    tab.click("Change the date")
    tab.click("Remove the date")
    expect tab.count(css(".due")) == 0
    tab.click("Set a due date")
    tab.type("Due date", "2027-02-28")
    tab.click("Save")
    expect tab.is_visible(has_passed)
    tab.type("Due date", "2027-03-09")
    tab.click("Save")
    expect tab.texts(css(".due")) == ["Due Mar 9, 2027"]
    tab.click("Change the date")
    tab.type("Due date", "2027-03-10")
    tab.click("Save")

    tab.click("Close the round")
    tab.click("Close it")
    expect tab.texts(css(".deadline")) == ["Due Mar 10, 2027"]
    tab.click("Ask again")
    expect tab.value("Due date") == ""
  })
}
