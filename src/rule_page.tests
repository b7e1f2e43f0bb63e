// A rule's screen while its round is open.
import test_tabs { css }
import server/scenarios { becomes_true }
import ./helpers { gather, sample_rule }
import ./main { play }

with scenarios

test "the analyst sees how far each reader has got, as they answer" with test_tabs {
  play(() => {
    team = gather()
    id = team.ann.post(sample_rule())
    tab = team.ann.open_tab("/rules/{id}")
    team.tess.answer(id, "bbb")
    team.dev.answer(id, "-a-")
    team.dan.answer(id, "a-a")
    expect becomes_true(
      5s,
      () => tab.texts(css(".turnout small")) == ["2 of 3", "1 of 3", "3 of 3"],
    )
    expect tab.texts(css(".intended .letter")) == ["A", "B", "C"]
    expect tab.texts(css(".turnout > div:first-child .name")) == ["Dan", "Dev"]
    expect tab.texts(css(".turnout > div:last-child .name")) == ["Tess"]
  })
}

test "a link to a rule or a round that isn't there says so" with test_tabs {
  play(() => {
    team = gather()
    tab = team.ann.open_tab("/rules/{team.ann.post(sample_rule())}?round={each(0, 2)}")
    expect tab.is_visible("There's no such round.")
    tab.visit("/rules/nothing")
    expect tab.is_visible("There's no such rule.")
  })
}
