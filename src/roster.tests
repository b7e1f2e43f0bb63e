import test_tabs
import server/scenarios
import ./main { play }
import ./people
import ./roster
import ./rounds
import ./rulebook
import ./samples { later_round }
import ./team { Person, finish, gather, person, ready, rule_for }

with scenarios

const unfit = "Only a developer or a tester who can sign in can be named."
const one_role = "Name at least one developer and one tester."

test "only developers and testers who can sign in are offered, or can be named" {
  play(() => {
    (team, amy) = (gather(), person("Amy", :analyst))
    team.admin.send(Server.people.set_disabled(team.tom.id, true))
    team.admin.send(Server.people.invite("Ivy", "ivy@example.com", :tester))
    ivy = team.admin.send(Server.people.list()).first_where(it => it.is_invited)
      else panic("not listed")

    offered = team.ann.client.send(Server.roster.candidates())
    expect offered.map(it => "{it.name} {it.role.name}")
      == ["Dan developer", "Dev developer", "Tess tester"]
    expect not team.ann.client.post_call(Server.roster.candidates()).contains("@")
    expect team.dev.client.send(Server.roster.candidates()) fails e and e.kind is :forbidden

    for id in [copy amy.id, copy team.ann.id, copy team.tom.id, copy ivy.id, "nobody"] {
      expect team.post([team.dev, team.tess, Person { ..amy, id }]) fails e and e.message == unfit
    }

    expect team.ann.client.send(Server.rulebook.overview()).rules.is_empty()
  })
}

test "an analyst who names anyone has to name both roles" {
  play(() => {
    team = gather()
    expect team.post([team.dev, team.dan]) fails e and e.message == one_role
    expect team.post([team.tess, team.tess]) fails e and e.message == one_role
    expect team.ann.client.send(Server.rulebook.overview()).rules.is_empty()
    _ = (team.post([]), team.post([team.dev, team.tess, team.dev]))
  })
}

test "the readers are looked at once nothing else is wrong with a round" {
  play(() => {
    team = gather()
    id = team.post([])
    team.ann.client.send(Server.rounds.close(id, 1))
    again = rule_for([team.dev, team.ann]).proposal
    expect team.ann.client.send(Server.rounds.reword(id, 1, again)) fails e
      and e.message.starts_with("Readers have seen the answer to every case.")

    var next = later_round(2)
    next.readers = again.readers
    expect team.ann.client.send(Server.rounds.reword(id, 1, next)) fails e and e.message == unfit
    next.readers = [team.dev.id]
    expect team.ann.client.send(Server.rounds.reword(id, 1, next)) fails e and e.message == one_role
  })
}

// ## Who is waited for

test "a round waits for its named readers alone, and needs them all" with test_tabs {
  play(() => {
    team = gather()
    id = team.post([team.dev, team.dan, team.tess])
    for reader in [team.dev, team.dan, team.tess] { expect reader.prompts() == ["Answer 2 cases"] }
    expect team.tom.prompts().is_empty()

    finish(id, [team.dev, team.tess])
    team.tom.answer(id, "a-")
    for idle in [team.ann, team.dev, team.tess, team.tom] { expect idle.prompts().is_empty() }
    expect team.close(id) is :too_few_answers
  })
}

test "another reader can't stand in for a named one, but a wrong answer of theirs counts"
    with test_tabs {
  play(() => {
    (team, by_tom) = (gather(), each("--", "b-"))
    id = team.post([team.dev, team.tess])
    finish(id, [team.dan, team.tess])
    team.dev.answer(id, "a-")
    team.tom.answer(id, by_tom)
    expect team.ann.prompts().is_empty() and team.dev.prompts() == ["Finish: 1 of 2 answered"]
    finish(id, [team.dev])
    expect team.ann.prompts() == [ready]
    expect team.close(id) == if by_tom == "--" { :understood } else { :misread }
  })
}

test "named readers who have all become testers still need a developer" with test_tabs {
  play(() => {
    team = gather()
    id = team.post([team.dev, team.tess])
    team.admin.send(Server.people.set_role(team.dev.id, :tester))
    finish(id, [team.dev, team.tess])
    expect team.ann.prompts().is_empty() and team.close(id) is :too_few_answers
  })
}
