import server/scenarios { kill, start }
import ./due_dates
import ./main { play }
import ./rule_page
import ./rulebook
import ./team { gather, march, person }

with scenarios

// A scene starts on 1 March.
const yesterday = time.Date.of(2027, 2, 28)
const has_passed = "The due date has passed."

test "a round can be due today, but not yesterday" {
  play(() => {
    team = gather()
    expect team.post([team.dev, team.tess], due: yesterday) fails e and e.message == has_passed
    expect team.post([], due: yesterday) fails e and e.message == has_passed
    expect team.post([team.dev], due: yesterday) fails e and e.message.starts_with("Name at least")
    expect team.ann.client.send(Server.rulebook.overview()).rules.is_empty()

    id = team.post([team.dev, team.tess], due: march(1))
    expect team.tom.client.send(Server.rule_page.show(id, none)).round.due == march(1)
  })
}

test "only its analyst sets, moves or removes an open round's due date" {
  play(() => {
    team = gather()
    id = team.post([])
    for other in [person("Amy", :analyst).client, copy team.dev.client, copy team.admin] {
      expect other.send(Server.due_dates.set(id, 1, Edit.of(none, march(5)))) fails e
        and e.kind is :forbidden
    }

    for due in [march(5), time.Date.of(9999, 12, 31), none, march(1)] {
      team.set_due(id, due)
      expect team.dev.client.send(Server.rule_page.show(id, none)).round.due == due
    }

    expect team.set_due(id, yesterday) fails e and e.message == has_passed
    expect team.ann.client.send(Server.due_dates.set(id, 1, Edit.of(march(5), march(6)))) fails e
      and e.code == "changed_elsewhere"

    kill()
    start([])
    _ = team.close(id)
    expect team.set_due(id, each(none, march(9))) fails e
      and e.message == "This round has already been closed."
    expect team.dev.client.send(Server.rule_page.show(id, none)).round.due == march(1)
  })
}

test "a reader's list has the earliest due date first, and undated rounds last" {
  play(() => {
    team = gather()
    _ = team.post([team.dev, team.tess], title: "Old")
    _ = team.post([team.dev, team.tess], title: "Soon", due: march(3))
    _ = team.post([], title: "Next year", due: time.Date.of(2028, 1, 2))
    _ = team.post([], title: "Later", due: march(20))
    _ = team.post([], title: "New")
    expect team.tess.client.send(Server.rulebook.overview()).tasks.map(it => copy it.rule.title)
      == ["Soon", "Later", "Next year", "New", "Old"]
  })
}
