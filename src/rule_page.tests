// What a rule's screen says of its readers, and a link to one that isn't there.
import calls { Edit }
import test_tabs { css }
import server/scenarios { becomes_true }
import ./answers { CaseRef }
import ./helpers { Person, finish, first_admin, gather, rule_for, sample_rule }
import ./main { play }

with scenarios

test "the analyst sees how far each reader has got, as they answer" with test_tabs {
  play(() => {
    team = gather()
    id = team.ann.post(sample_rule())
    tab = team.ann.open_tab("/rules/{id}")
    team.tess.answer(id, "bbb")
    team.dev.answer(id, "-a-")
    team.dan.answer(id, "a-a")
    expect becomes_true(
      5s,
      () => tab.texts(css(".turnout small")) == ["2 of 3", "1 of 3", "3 of 3"],
    )
    expect tab.texts(css(".intended .letter")) == ["A", "B", "C"]
    expect tab.texts(css(".turnout > div:first-child .name")) == ["Dan", "Dev"]
    expect tab.texts(css(".turnout > div:last-child .name")) == ["Tess"]
  })
}

test "every list of readers has the developers and then the testers, each by name" with test_tabs {
  play(() => {
    admin = first_admin()
    ann = admin.invite("Ann", :analyst)
    readers: List<Person> = [
      admin.invite("Cy", :tester),
      admin.invite("Zoe", :developer),
      admin.invite("al", :tester),
      admin.invite("bea", :developer),
    ]
    tab = ann.open_tab("/new")
    tab.type("Readers", "er")
    expect tab.texts(css("[role=option]"))
      == ["bea (developer)", "Zoe (developer)", "al (tester)", "Cy (tester)"]

    at = CaseRef { rule_id: ann.post(rule_for(readers)), round: 1, case: 0 }
    finish(at.rule_id, readers)
    for reader in readers {
      _ = reader.send(Server.answers.explain(at, Edit.of("", "Hm")))
      reader.mark(at.rule_id, 3)
    }

    rows: List<Text> = ["bea Developer", "Zoe Developer", "al Tester", "Cy Tester"]
    tab.visit("/rules/{at.rule_id}")
    expect tab.texts(css(".named .name")) == rows
    ann.close(at.rule_id)
    tab.reload()
    expect tab.texts(css(".answer-grid .name")) == rows
    expect tab.texts(css("#case-1 .note:not(.reason)"))
      == ["bea, developer: Hm", "Zoe, developer: Hm", "al, tester: Hm", "Cy, tester: Hm"]
    expect tab.texts(css(".doubts li")) == ["within bea, Zoe, al, Cy"]
  })
}

test "a link to a rule or a round that isn't there says so" with test_tabs {
  play(() => {
    team = gather()
    tab = team.ann.open_tab("/rules/{team.ann.post(sample_rule())}?round={each(0, 2)}")
    expect tab.is_visible("There's no such round.")
    tab.visit("/rules/nothing")
    expect tab.is_visible("There's no such rule.")
  })
}
