import tasks
import test_tabs { css }
import server/scenarios { checkpoint, kill, move_clock, start, wait }
import ./helpers { Team, finish, gather, mail_counts, rule_for, subjects }
import ./main { play }
import ./reminders

with scenarios

const too_soon = "Readers were reminded less than a day ago."

fn remind(team: Team, id: Str) -> Int { team.ann.send(Server.reminders.send(id, 1)) }

test "those who haven't finished are reminded, at most once a day" {
  play(() => {
    team = gather()
    id = team.ann.post(rule_for([team.dev, team.dan, team.tess, team.tom]))
    wait(5s)
    finish(id, [team.dev])
    team.dan.answer(id, "a-")
    team.admin.set_role(team.tom, :analyst)
    since = checkpoint()
    expect remind(team, id) == 2 and mail_counts(since) == [0, 1, 1, 0]
    expect subjects(since, "dan") == ["Reminder: please answer round 1 of “Late notice”"]

    kill()
    start([])
    move_clock(23h)
    expect remind(team, id) fails e and e.message == too_soon
    move_clock(2h)
    expect remind(team, id) == 2 and mail_counts(since) == [0, 2, 2, 0]

    finish(id, [team.dan, team.tess])
    expect team.ann.close(id) is :too_few_answers
    move_clock(25h)
    expect remind(team, id) fails e and e.message == "This round has already been closed."
  })
}

test "a reminder that has nobody to go to doesn't start the day, and nor does another round's" {
  play(() => {
    team = gather()
    rule = rule_for([team.dev, team.tess])
    (id, other) = (team.ann.post(rule), team.ann.post(rule))
    finish(id, [team.dev])
    team.ann.excuse(id, team.tess)
    expect remind(team, other) == 2 and remind(team, id) == 0
    team.ann.name(id, team.tom)
    expect remind(team, id) == 1
    team.ann.name(id, team.dan)
    expect remind(team, id) fails e and e.message == too_soon
  })
}

test "only the rule's analyst reminds, and only named readers" {
  play(() => {
    team = gather()
    id = team.ann.post(rule_for([team.dev, team.tess]))
    for other in [team.admin.invite("Amy", :analyst), copy team.dev, copy team.admin] {
      expect other.send(Server.reminders.send(id, 1)) fails e and e.kind is :forbidden
    }

    expect remind(team, team.ann.post(rule_for([]))) fails e
      and e.message == "This round opened with nobody named, and stays so."
  })
}

test "of two reminders at once, one is sent" {
  set_time_limit(2m)
  play(() => {
    team = gather()
    id = team.ann.post(rule_for([team.dev, team.tess]))
    wait(5s)
    since = checkpoint()
    simulate(only: [], () => {
      replies = tasks.map_index(2, _ => team.ann.post_call(Server.reminders.send(id, 1)))
      expect replies.count(reply => reply.contains(too_soon)) == 1
    })

    expect mail_counts(since) == [1, 0, 1, 0]
  })
}

test "the analyst is told what came of pressing Remind" with test_tabs {
  play(() => {
    team = gather()
    id = team.ann.post(rule_for([team.dev, team.tess]))
    tab = team.ann.open_tab("/rules/{id}")
    tab.click("Remind")
    expect tab.is_visible("2 readers will be reminded.")
    tab.click("Remind")
    expect tab.has_text(css("body"), too_soon)

    finish(id, [team.dev, team.tess])
    move_clock(24h)
    wait(2s)
    tab.click("Remind")
    expect tab.is_visible("There's nobody to remind.")
  })
}
