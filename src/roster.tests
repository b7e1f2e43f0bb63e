// Naming and excusing a round's readers, and whom it then waits for.
import tasks
import test_tabs { css }
import server/scenarios { becomes_true, checkpoint, start_build, stored_rows, wait }
import ./helpers { Person, finish, gather, later_round, mail_counts, reader_rows, ready, rule_for }
import ./main { play }
import ./people
import ./roster
import ./rounds

with scenarios

const unfit = "Only a developer or a tester who can sign in can be named."
const one_role = "Name at least one developer and one tester."

test "only developers and testers who can sign in are offered, or can be named" {
  play(() => {
    team = gather()
    amy = team.admin.invite("Amy", :analyst)
    team.admin.set_disabled(team.tom, true)
    team.admin.send(Server.people.invite("Ivy", "ivy@example.com", :tester))
    ivy = team.admin.send(Server.people.list()).first_where(it => it.is_invited)
      else panic("not listed")

    offered = team.ann.send(Server.roster.candidates())
    expect offered.map(it => "{it.name} {it.role.name}")
      == ["Dan developer", "Dev developer", "Tess tester"]
    expect not team.ann.post_call(Server.roster.candidates()).contains("@")
    expect team.dev.send(Server.roster.candidates()) fails e and e.kind is :forbidden

    for id in [copy amy.id, copy team.ann.id, copy team.tom.id, copy ivy.id, "nobody"] {
      expect team.ann.post(rule_for([team.dev, team.tess, Person { ..amy, id }])) fails e
        and e.message == unfit
    }

    expect team.ann.overview().rules.is_empty()
  })
}

test "an analyst who names anyone has to name both roles" {
  play(() => {
    team = gather()
    expect team.ann.post(rule_for([team.dev, team.dan])) fails e and e.message == one_role
    expect team.ann.post(rule_for([team.tess, team.tess])) fails e and e.message == one_role
    expect team.ann.overview().rules.is_empty()
    _ = (team.ann.post(rule_for([])), team.ann.post(rule_for([team.dev, team.tess, team.dev])))
  })
}

test "the readers are looked at once nothing else is wrong with a round" {
  play(() => {
    team = gather()
    id = team.ann.post(rule_for([]))
    team.ann.close(id)
    again = rule_for([team.dev, team.ann]).proposal
    expect team.ann.send(Server.rounds.reword(id, 1, again)) fails e
      and e.message.starts_with("Readers have seen the answer to every case.")

    var next = later_round(2)
    next.readers = again.readers
    expect team.ann.send(Server.rounds.reword(id, 1, next)) fails e and e.message == unfit
    next.readers = [team.dev.id]
    expect team.ann.send(Server.rounds.reword(id, 1, next)) fails e and e.message == one_role
  })
}

// ## Who is waited for

test "a round waits for its named readers alone, and needs them all" with test_tabs {
  play(() => {
    team = gather()
    id = team.ann.post(rule_for([team.dev, team.dan, team.tess]))
    for reader in [team.dev, team.dan, team.tess] { expect reader.prompts() == ["Answer 2 cases"] }
    expect team.tom.prompts().is_empty()

    finish(id, [team.dev, team.tess])
    team.tom.answer(id, "a-")
    for idle in [team.ann, team.dev, team.tess, team.tom] { expect idle.prompts().is_empty() }
    expect team.ann.close(id) is :too_few_answers
  })
}

test "another reader can't stand in for a named one, but a wrong answer of theirs counts"
    with test_tabs {
  play(() => {
    (team, by_tom) = (gather(), each("--", "b-"))
    id = team.ann.post(rule_for([team.dev, team.tess]))
    finish(id, [team.dan, team.tess])
    team.dev.answer(id, "a-")
    team.tom.answer(id, by_tom)
    expect team.ann.prompts().is_empty() and team.dev.prompts() == ["Finish: 1 of 2 answered"]
    finish(id, [team.dev])
    expect team.ann.prompts() == [ready]
    expect team.ann.close(id) == if by_tom == "--" { :understood } else { :misread }
  })
}

test "named readers who have all become testers still need a developer" with test_tabs {
  play(() => {
    team = gather()
    id = team.ann.post(rule_for([team.dev, team.tess]))
    team.admin.set_role(team.dev, :tester)
    finish(id, [team.dev, team.tess])
    expect team.ann.prompts().is_empty() and team.ann.close(id) is :too_few_answers
  })
}

// These are just the rows that an older build saves, since it has no rosters and no due dates.
test "rounds from before readers could be named go on as they were" with test_tabs {
  play(() => {
    (team, since) = (gather(), checkpoint())
    agreed = team.ann.post(rule_for([], title: "Agreed"))
    finish(agreed, [team.dev, team.tess])
    team.ann.close(agreed)
    _ = team.ann.post(rule_for([]))
    expect stored_rows("rosters").is_empty() and stored_rows("due_dates").is_empty()

    start_build(1, [])
    expect team.ann.overview().rules.map(it => it.status) == [:open, :understood]
    for reader in [team.dev, team.dan, team.tess, team.tom] {
      expect reader.prompts() == ["Answer 2 cases"]
    }

    expect mail_counts(since) == [0, 0, 0, 0]
  })
}

// ## Changes

test "a reader who has left is waited for until he's excused, and his answer still counts"
    with test_tabs {
  play(() => {
    (team, by_dan) = (gather(), each("a-", "b-"))
    id = team.ann.post(rule_for([team.dev, team.dan, team.tess]))
    finish(id, [team.dev, team.tess])
    team.dan.answer(id, by_dan)
    team.admin.set_disabled(team.dan, true)
    expect team.ann.prompts().is_empty()
    team.ann.excuse(id, team.dan)
    expect team.ann.prompts() == [ready]
    expect team.ann.name(id, team.dan) fails e and e.message == unfit
    expect team.ann.close(id) == if by_dan == "a-" { :understood } else { :misread }

    too_late = "This round has already been closed."
    expect team.ann.name(id, team.tom) fails e and e.message == too_late
    expect team.ann.excuse(id, team.dev) fails e and e.message == too_late
  })
}

test "an excused reader isn't waited for, but her role is, and she may still answer"
    with test_tabs {
  play(() => {
    (team, by_tess) = (gather(), each("--", "ab"))
    id = team.ann.post(rule_for([team.dev, team.tess]))
    finish(id, [team.dev])
    team.ann.excuse(id, team.tess)
    expect team.tess.prompts().is_empty() and team.ann.prompts().is_empty()
    team.tess.answer(id, by_tess)
    expect team.ann.close(id) == if by_tess == "ab" { :understood } else { :too_few_answers }
  })
}

test "another reader can take an excused one's place, until she's named again" with test_tabs {
  play(() => {
    (team, (is_named_again, by_tess)) = (gather(), each((false, "--"), (true, "--"), (true, "ab")))
    id = team.ann.post(rule_for([team.dev, team.tess]))
    team.ann.excuse(id, team.tess)
    for _ in 0..2 { team.ann.name(id, team.tom) }
    expect team.tom.prompts() == ["Answer 2 cases"]
    finish(id, [team.dev, team.tom])
    if is_named_again { team.ann.name(id, team.tess) }
    team.tess.answer(id, by_tess)
    is_missing = is_named_again and by_tess == "--"
    expect team.tess.prompts().size == Int(is_missing)
    expect team.ann.close(id) == if is_missing { :too_few_answers } else { :understood }
  })
}

test "only the rule's analyst names or excuses, and only in a round that opened with names" {
  play(() => {
    team = gather()
    id = team.ann.post(rule_for([team.dev, team.tess]))
    for other in [team.admin.invite("Amy", :analyst), copy team.dev, copy team.admin] {
      expect other.name(id, team.tom) fails e and e.kind is :forbidden
      expect other.excuse(id, team.dev) fails e and e.kind is :forbidden
    }

    expect team.ann.excuse(id, team.tom) fails e and e.message == "That reader hasn't been named."
    expect team.ann.send(Server.roster.name(id, 2, team.tom.id)) fails e
      and e.message == "There's no such round."
    expect team.ann.name(team.ann.post(rule_for([])), team.dev) fails e
      and e.message == "This round opened with nobody named, and stays so."
  })
}

test "a naming and an excusal that race the closing are either counted or refused" {
  set_time_limit(2m)
  play(() => {
    team = gather()
    id = team.ann.post(rule_for([team.dev, team.dan, team.tess]))
    finish(id, [team.dev, team.tess])
    simulate(only: [], () => {
      is_saved = tasks.map_index(3, i => {
        reply = match i {
          0 => team.ann.post_call(Server.roster.excuse(id, 1, team.dan.id))
          1 => team.admin.post_call(Server.rounds.close(id, 1))
          else => team.ann.post_call(Server.roster.name(id, 1, team.tom.id))
        }

        reply.status() == 200
      })

      expect team.admin.overview().rules[0].status
        == if is_saved[0] and not is_saved[2] { :understood } else { :too_few_answers }
    })
  })
}

// ## Through the page

test "everyone sees who's named and how far they've got, and the others apart" with test_tabs {
  play(() => {
    team = gather()
    id = team.ann.post(rule_for([team.tess, team.dev, team.dan]))
    watcher = team.tom.open_tab("/rules/{id}")
    expect reader_rows(watcher, "named")
      == ["Dan Developer", "0 of 2", "Dev Developer", "0 of 2", "Tess Tester", "0 of 2"]
    expect watcher.count(css(".roster button")) == 0
    expect team.admin.open_tab("/rules/{id}").count(css(".roster button")) == 0

    finish(id, [team.dev, team.tess])
    team.tom.answer(id, "a-")
    tab = team.ann.open_tab("/rules/{id}")
    expect tab.texts(css(".named .answered")) == ["0 of 2", "2 of 2", "2 of 2"]
    expect reader_rows(tab, "others") == ["Tom Tester", "1 of 2"]
  })
}

test "the analyst excuses a reader, names one again, and names another" with test_tabs {
  play(() => {
    team = gather()
    id = team.ann.post(rule_for([team.dev, team.dan, team.tess]))
    team.dan.answer(id, "a-")
    tab = team.ann.open_tab("/rules/{id}")
    for button in ["Excuse Dan", "Excuse Tess", "Name again: Tess", "Name another"] {
      wait(1s)
      tab.click(button)
    }

    expect tab.texts(css("dialog option")) == ["Choose someone", "Tom (tester)"]
    tab.type("Reader", "Tom (tester)")
    tab.click("Name them")
    expect reader_rows(tab, "named")[..3] == ["Dan Developer", "Excused", "1 of 2"]
    expect tab.count(css(".named li")) == 4 and tab.count(css(".named .badge")) == 1
  })
}

test "a named reader is listed in the role that they count in, once they've answered"
    with test_tabs {
  play(() => {
    team = gather()
    id = team.ann.post(rule_for([team.dev, team.tess, team.tom]))
    team.admin.set_role(team.tom, :developer)
    tab = team.ann.open_tab("/rules/{id}")
    expect tab.texts(css(".named .name")) == ["Dev Developer", "Tess Tester", "Tom Tester"]
    team.tom.answer(id, "a-")
    expect becomes_true(5s, () => {
      tab.texts(css(".named .name")) == ["Dev Developer", "Tom Developer", "Tess Tester"]
    })
  })
}

test "a named reader with no answers left is listed in the role that they were named in"
    with test_tabs {
  play(() => {
    team = gather()
    id = team.ann.post(rule_for([team.dev, team.tess, team.tom]))
    as_developer: List<Text> = [
      "Dev Developer", "0 of 2", "Tom Developer", "1 of 2", "Tess Tester", "0 of 2",
    ]
    team.admin.set_role(team.tom, :developer)
    team.tom.answer(id, "a-")
    tab = team.ann.open_tab("/rules/{id}")
    expect reader_rows(tab, "named") == as_developer

    team.tom.clear(id, 0)
    wait(2s)
    expect reader_rows(tab, "named")
      == ["Dev Developer", "0 of 2", "Tess Tester", "0 of 2", "Tom Tester", "0 of 2"]

    team.admin.set_role(team.tom, :tester)
    team.tom.answer(id, "a-")
    wait(2s)
    expect reader_rows(tab, "named") == as_developer
  })
}

test "another reader is listed apart while they have an answer, until they're named"
    with test_tabs {
  play(() => {
    team = gather()
    id = team.ann.post(rule_for([team.dev, team.tess]))
    team.dan.answer(id, "a-")
    tab = team.ann.open_tab("/rules/{id}")
    expect tab.is_visible("Other readers")
      and reader_rows(tab, "others") == ["Dan Developer", "1 of 2"]

    team.dan.clear(id, 0)
    wait(2s)
    expect not tab.is_visible("Other readers")

    team.dan.answer(id, "a-")
    team.ann.name(id, team.dan)
    wait(2s)
    expect reader_rows(tab, "named")[..2] == ["Dan Developer", "1 of 2"]
    expect not tab.is_visible("Other readers")
  })
}
