// A closed round's screen, when people have the longest names that they may.
import calls { Edit }
import test_tabs { BoundingBox, BrowserTab, css }
import server/scenarios
import ./account { UserName }
import ./helpers { Person, Team, gather, rule_for }
import ./main { play }

with scenarios, test_tabs

fn rename(person: Person, name: UserName) {
  was = person.send(Server.account.me()).name
  _ = person.send(Server.account.rename(Edit.of(was, name)))
}

// Returns the id of a rule that has 12 cases, and waits for these readers.
fn post_longest(team: Team, named: [Person]) -> Text {
  var rule = rule_for(named)
  rule.proposal.cases = List.filled(12, rule.proposal.cases[0])
  team.ann.post(rule)
}

// The browser lays things out in fractions of a pixel.
fn is_inside(inner: BoundingBox, outer: BoundingBox) -> Bool {
  inner.x >= outer.x - 1.0
    and inner.y >= outer.y - 1.0
    and inner.x + inner.width <= outer.x + outer.width + 1.0
    and inner.y + inner.height <= outer.y + outer.height + 1.0
}

// Scrolls the table sideways from end to end, and returns how many of its letters came into view
// beside their row's name, and not under it.
fn letters_seen(tab: BrowserTab) -> Int {
  grid = css(".answer-grid")
  var seen = Set<Int>()
  tab.scroll_by(grid, -10_000.0, 0.0)
  loop {
    frame = tab.bounding_box(grid)
    names = tab.bounding_boxes(css(".answer-grid td:first-child"))
    letters = tab.bounding_boxes(css(".answer-grid .letter"))
    for i, letter in letters {
      name = names[i / 12]
      row = BoundingBox { ..name, x: frame.x, width: frame.width }
      if is_inside(letter, row) and is_inside(name, row) and not letter.overlaps(name) {
        seen.add(i)
      }
    }

    tab.scroll_by(grid, 80.0, 0.0)
    if tab.bounding_boxes(css(".answer-grid .letter"))[0].x == letters[0].x { return seen.size }
  }
}

fn expect_every_answer(tab: BrowserTab, rows: Int) {
  // The layout changes at 640, 768 and 896.
  for width in [360, 390, 640, 768, 896, 1_280] {
    tab.resize(width, 800)
    expect (width, letters_seen(tab)) == (width, rows * 12)

    // No name is cut off, and each fits under the table's header, which stays in view.
    expect not tab.overflows_horizontally(
      css(".answer-grid td:first-child, .answer-grid td:first-child *")
    )
    room = tab.bounding_box(css(".answer-grid")).height
      - tab.bounding_box(css(".answer-grid thead")).height
    expect tab.bounding_boxes(css(".answer-grid td:first-child")).all(name => name.height <= room)
    expect not tab.overflows_horizontally(css("html"))
  }
}

test "a long name hides nobody's answers" {
  set_time_limit(2m)
  play(() => {
    team = gather()
    (chris, wide) = ("Christopher Featherstonehaugh (Northern Mutual Ltd)", "W".repeat(100))
    rename(team.dan, chris)
    rename(team.tom, wide)
    id = post_longest(team, [])
    for reader in [team.dev, team.dan, team.tess, team.tom] { reader.answer(id, "a".repeat(12)) }
    team.ann.close(id)
    tab = team.ann.open_tab("/rules/{id}")
    expect tab.texts(css(".answer-grid td:first-child"))
      == ["Intended", "{chris} Developer", "Dev Developer", "Tess Tester", "{wide} Tester"]
    expect_every_answer(tab, 5)

    // The keyboard brings each letter out from under the names too.
    tab.resize(360, 800)
    tab.focus(css(".answer-grid .model[href='#case-12']"))
    for _ in 1..12 {
      tab.press("shift+tab")
      name = tab.bounding_boxes(css(".answer-grid td:first-child"))[0]
      expect not tab.bounding_box(css(".letter:focus")).overlaps(name)
    }
  })
}

// Each is repeated up to the limit. They differ in how wide they are, and where a line may break.
const name_parts: List<Text> = ["W", "Wm ", "W\u{a0}", "W\n", "@", "🚗", "國", "ش", "‱"]

test "no kind of name hides an answer or widens the page, whoever has it" {
  set_time_limit(4m)
  play(() => {
    (team, part) = (gather(), each(name_parts))
    name: UserName = part.repeat(100 / part.char_count())
    for person in [team.ann, team.dev, team.dan, team.tess] { rename(person, name) }

    // The verdict names Dan, who is excused, Tess, who doesn't finish, and Ann, who closes it.
    id = post_longest(team, [team.dev, team.dan, team.tess])
    team.dev.answer(id, "a".repeat(12))
    team.tess.answer(id, "b")
    team.ann.excuse(id, team.dan)
    team.ann.close(id)
    expect_every_answer(team.ann.open_tab("/rules/{id}"), 3)
  })
}
