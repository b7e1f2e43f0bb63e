// A reader takes an answer back.
import tasks
import server/scenarios { kill, start, stored_rows }
import ./answers
import ./answers { CaseRef }
import ./main { play }
import ./people
import ./rounds
import ./rule_page
import ./samples { later_round }
import ./team { finish, gather }

with scenarios

test "clearing a case that has no answer changes nothing, and doesn't settle a role" {
  play(() => {
    team = gather()
    id = team.post([])
    team.tess.answer(id, "-b")
    for reader in [copy team.tess, copy team.tom] { reader.clear(id, 0) }
    team.admin.send(Server.people.set_role(team.tom.id, :developer))
    finish(id, [team.tom])
    readers = team.ann.client.send(Server.rule_page.show(id, none)).readers
    expect readers.map(it => (it.role, it.answered)) == [(:developer, 2), (:tester, 1)]
  })
}

test "a reader who clears their only answer still counts in the role that they gave it in" {
  play(() => {
    team = gather()
    id = team.post([])
    team.tom.answer(id, "b-")
    team.tom.clear(id, 0)
    team.admin.send(Server.people.set_role(team.tom.id, :developer))
    kill()
    start([])
    finish(id, [team.tom])
    readers = team.ann.client.send(Server.rule_page.show(id, none)).readers
    expect readers.map(it => (it.role, it.answered)) == [(:tester, 2)]
  })
}

test "only a reader clears, and only a case of a round that's open" {
  play(() => {
    team = gather()
    id = team.post([])
    team.tom.answer(id, "b-")
    expect team.ann.clear(id, 0) fails e and e.kind is :forbidden
    expect team.tom.clear(id, each(-1, 2)) fails e and e.message == "There's no such case."
    expect team.close(id) is :misread
    expect team.tom.clear(id, 0) fails e
      and e.message == "This round has closed, so that wasn't saved."
  })
}

test "a cleared answer doesn't bind what a later round intends" {
  play(() => {
    team = gather()
    id = team.post([])
    finish(id, [team.dev])
    team.dev.clear(id, 0)
    _ = team.close(id)
    var again = later_round(2)
    again.cases[0].intended = 1
    again.cases[1].intended = 0
    expect team.ann.client.send(Server.rounds.reword(id, 1, again)) fails e
      and e.message.starts_with("Case 2 was answered differently")
    again.cases[1].intended = 1
    team.ann.client.send(Server.rounds.reword(id, 1, again))
  })
}

test "of two clearings and a closing at once, the verdict goes by what was saved" {
  set_time_limit(2m)
  play(() => {
    team = gather()
    at = CaseRef { rule_id: team.post([]), round: 1, case: 0 }
    finish(at.rule_id, [team.dev, team.tess])
    team.tom.answer(at.rule_id, "b-")
    simulate(only: [], () => {
      is_saved = tasks.map_index(3, i => {
        reply = if i == 1 {
          team.ann.client.post_call(Server.rounds.close(at.rule_id, 1))
        } else {
          team.tom.client.post_call(Server.answers.choose(at, none))
        }

        reply.status() == 200
      })

      is_cleared = is_saved[0] or is_saved[2]
      expect team.ann.client.send(Server.rule_page.show(at.rule_id, none)).stage is :closed(shown)
        and shown.verdict == (if is_cleared { :understood } else { :misread })
        and shown.cases[0].finding.answered == if is_cleared { 2 } else { 3 }
    })
  })
}
