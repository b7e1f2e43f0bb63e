import server/scenarios
import ./main { play }
import ./people
import ./roster
import ./rounds
import ./rulebook
import ./samples { later_round }
import ./team { Person, gather, person, rule_for }

with scenarios

const unfit = "Only a developer or a tester who can sign in can be named."
const one_role = "Name at least one developer and one tester."

test "only developers and testers who can sign in are offered, or can be named" {
  play(() => {
    (team, amy) = (gather(), person("Amy", :analyst))
    team.admin.send(Server.people.set_disabled(team.tom.id, true))
    team.admin.send(Server.people.invite("Ivy", "ivy@example.com", :tester))
    ivy = team.admin.send(Server.people.list()).first_where(it => it.is_invited)
      else panic("not listed")

    offered = team.ann.client.send(Server.roster.candidates())
    expect offered.map(it => "{it.name} {it.role.name}")
      == ["Dan developer", "Dev developer", "Tess tester"]
    expect not team.ann.client.post_call(Server.roster.candidates()).contains("@")
    expect team.dev.client.send(Server.roster.candidates()) fails e and e.kind is :forbidden

    for id in [copy amy.id, copy team.ann.id, copy team.tom.id, copy ivy.id, "nobody"] {
      expect team.post([team.dev, team.tess, Person { ..amy, id }]) fails e and e.message == unfit
    }

    expect team.ann.client.send(Server.rulebook.overview()).rules.is_empty()
  })
}

test "an analyst who names anyone has to name both roles" {
  play(() => {
    team = gather()
    expect team.post([team.dev, team.dan]) fails e and e.message == one_role
    expect team.post([team.tess, team.tess]) fails e and e.message == one_role
    expect team.ann.client.send(Server.rulebook.overview()).rules.is_empty()
    _ = (team.post([]), team.post([team.dev, team.tess, team.dev]))
  })
}

test "the readers are looked at once nothing else is wrong with a round" {
  play(() => {
    team = gather()
    id = team.post([])
    team.ann.client.send(Server.rounds.close(id, 1))
    again = rule_for([team.dev, team.ann]).proposal
    expect team.ann.client.send(Server.rounds.reword(id, 1, again)) fails e
      and e.message.starts_with("Readers have seen the answer to every case.")

    var next = later_round(2)
    next.readers = again.readers
    expect team.ann.client.send(Server.rounds.reword(id, 1, next)) fails e and e.message == unfit
    next.readers = [team.dev.id]
    expect team.ann.client.send(Server.rounds.reword(id, 1, next)) fails e and e.message == one_role
  })
}
