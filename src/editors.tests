// The two editors, for a rule's first round and for a later one. picking_readers.tests has their
// "Readers" field.
import test_tabs { BrowserTab, css }
import server/scenarios { wait }
import ./helpers { Team, gather, rule_for, sample_rule }
import ./main { play }

with scenarios, test_tabs

// Returns Ann's editor for round 1 or 2, filled in so that the round could open.
fn filled_in_editor(team: Team, round: Int) -> BrowserTab {
  if round == 1 {
    tab = team.ann.open_tab("/new")
    tab.click("Start from an example")
    return tab
  }

  id = team.ann.post(rule_for([team.dev, team.tess]))
  team.ann.close(id)
  tab = team.ann.open_tab("/rules/{id}/reword")
  tab.type("Situation in case 1", "A flood is reported on day 32.")
  tab
}

// ## Writing a round

test "an analyst writes a rule, is told what she left out, and opens its round" {
  play(() => {
    tab = gather().ann.open_tab("/")
    tab.click("Post a rule")
    tab.type("Title", "Excess")
    tab.type("Wording", "We pay what's over 100.")
    tab.type("Situation in case 1", "A claim for 100.")
    tab.type("Outcome 1A", "Pay")
    tab.type("Outcome 1B", "Refuse")
    tab.click("Intend 1B")
    tab.click("Add a case")
    expect tab.value("Outcome 2B") == "Refuse"
    tab.type("Situation in case 2", "A claim for 101.")
    tab.click("Add an outcome to case 2")
    tab.type("Outcome 2C", "Pay 1")
    tab.click("Open round 1")
    expect tab.is_visible("Choose the outcome that you intend in case 2.")

    tab.click("Intend 2C")
    tab.click("Remove outcome 2A")
    tab.click("Open round 1")
    expect tab.texts(css(".situation")) == ["A claim for 100.", "A claim for 101."]
    expect tab.texts(css(".intended .letter + span")) == ["Refuse", "Pay 1"]
  })
}

test "rows that are added beside a later round's own are told apart from them" {
  play(() => {
    tab = filled_in_editor(gather(), 2)
    for button in ["Add an outcome to case 1", "Remove case 2", "Add a case"] {
      wait(1s)
      tab.click(button)
    }

    expect tab.count(css(".last-time")) == 1
      and tab.count(css("[aria-label='Case 2'] .last-time")) == 0
    tab.type("Outcome 1C", "Refer")
    tab.type("Situation in case 2", "A storm is reported on day 33.")
    tab.type("Outcome 2C", "Pay half")
    for intended in ["Intend 1C", "Intend 2B"] { tab.click(intended) }
    wait(2s)
    tab.reload()
    tab.click("Open round 2")
    expect tab.texts(css(".outcome .letter + span"))
      == ["Accept", "Reject", "Refer", "Accept", "Reject", "Pay half"]
    expect tab.texts(css(".intended .letter")) == ["C", "B"]
  })
}

test "a half-written rule is still there after a reload" {
  play(() => {
    tab = gather().ann.open_tab("/new")
    tab.click("Start from an example")
    tab.type("Outcome 3C", "Ask Bo")
    wait(2s)
    tab.reload()
    expect tab.value("Outcome 3C") == "Ask Bo" and tab.is_checked("Intend 3C")
    tab.click("Open round 1")
    expect tab.count(css(".case")) == 3
    tab.visit("/new")
    expect tab.value("Title") == ""
  })
}

test "the example isn't offered once it would replace something" {
  play(() => {
    tab = gather().ann.open_tab("/new")
    expect tab.is_visible("Start from an example")
    field =
      each("Title", "Area", "Wording", "Situation in case 1", "Outcome 1B", "Reason in case 1")
    tab.type(field, "Mine")
    expect not tab.is_visible("Start from an example")
    wait(2s)
    tab.reload()
    expect tab.value(field) == "Mine" and not tab.is_visible("Start from an example")
  })
}

test "an area that's in use is suggested, and one that's too long is refused" {
  play(() => {
    team = gather()
    _ = (team.ann.post(sample_rule()), team.ann.post(sample_rule()))
    tab = team.ann.open_tab("/new")
    tab.click("Start from an example")
    tab.type("Area", "x".repeat(41))
    tab.click("Open round 1")
    expect tab.is_visible("Keep the area to 40 characters.")
    tab.type("Area", "cla")
    expect tab.texts(css("[role=option]")) == ["Claims"]
    tab.click(css("[role=option]"))
    tab.click("Open round 1")
    expect tab.has_text(css("hgroup"), "Claims · Ann")
  })
}

test "a draft is discarded only once the analyst has confirmed that" {
  play(() => {
    tab = gather().ann.open_tab("/new")
    tab.type("Title", "Excess")
    tab.click("Discard")
    tab.click("Cancel")
    expect tab.value("Title") == "Excess"
    tab.click("Discard")
    tab.click("Discard it")
    tab.click("Post a rule")
    expect tab.value("Title") == "" and tab.is_visible("Start from an example")
  })
}

test "discarding a later round goes back to its rule, and the next try starts afresh" {
  play(() => {
    team = gather()
    id = team.ann.post(rule_for([]))
    team.ann.close(id)
    tab = team.ann.open_tab("/rules/{id}")
    tab.click("Ask again")
    tab.type("Wording", "Mine.")
    tab.click("Discard")
    expect tab.is_visible("Discard what you've written?")
    tab.click("Cancel")
    expect tab.value("Wording") == "Mine."
    tab.click("Discard")
    tab.click("Discard it")
    expect tab.address() == "/rules/{id}"
    tab.click("Ask again")
    expect tab.value("Wording") == "Report a loss within 30 days."
  })
}

test "only the first editor says that a round can't be edited, and each says when it's open" {
  play(() => {
    round = each(1, 2)
    tab = filled_in_editor(gather(), round)
    expect tab.is_visible("The wording and cases can't be edited once the round is open.")
      == (round == 1)
    tab.click("Open round {round}")
    expect tab.is_visible(if round == 1 { "Round 1 is open." } else { "The new round is open." })
  })
}

test "a reader isn't offered the form" {
  play(() => {
    tab = gather().dev.open_tab("/")
    expect not tab.is_visible("Post a rule")
    tab.visit("/new")
    expect tab.is_visible("Only an analyst can post a rule.")
  })
}

// ## Which presses open it

fn rounds_opened(team: Team) -> Int { team.ann.overview().rules.sum(rule => rule.round) }

test "Enter in a field leaves the analyst in the editor, with all that she wrote" {
  play(() => {
    team = gather()
    tab = filled_in_editor(team, 1)
    wording = tab.value("Wording")
    tab.type("Readers", "Tesa")
    expect tab.is_visible("No matches")
    tab.press("enter")
    expect rounds_opened(team) == 0 and tab.value("Readers") == "Tesa"

    for field in ["Title", "Area", "Outcome 1A", "Reason in case 1", "Due date", "Intend 1A"] {
      tab.press_in(field, "enter")
      expect rounds_opened(team) == 0
    }

    expect tab.value("Title") == "Late notice of a claim" and tab.value("Area") == "Claims"
    expect tab.value("Outcome 1A") == "Accept it as on time" and tab.is_checked("Intend 1A")
    tab.press_in("Wording", "enter")
    expect tab.value("Wording").has('\n') and tab.value("Wording").replace("\n", "") == wording

    for name in ["Dev", "Tess"] {
      tab.type("Readers", name)
      tab.press("enter")
    }

    tab.press_in("Open round 1", "enter")
    expect tab.texts(css(".named .name")) == ["Dev Developer", "Tess Tester"]
  })
}

test "Enter on a name that isn't found doesn't open a later round" {
  play(() => {
    team = gather()
    tab = filled_in_editor(team, 2)
    tab.type("Readers", "Tesa")
    tab.press("enter")
    expect rounds_opened(team) == 1
    expect tab.value("Situation in case 1") == "A flood is reported on day 32."
  })
}

// This goes by Tab, so it reaches any field that's added later. It also finds another button that
// would send the form, since Enter in a field presses that.
test "Enter opens a round only on its button, wherever else the focus is in the editor" {
  set_time_limit(4m)
  play(() => {
    (team, round) = (gather(), each(1, 2))
    tab = filled_in_editor(team, round)
    if each(false, true) {  // A draft that has come back has a button of its own.
      wait(2s)
      tab.reload()
    }

    tab.focus(if round == 1 { "Title" } else { "Wording" })
    while not tab.is_focused("Open round {round}") {
      if tab.count(css("button:focus")) == 0 {
        for key in ["enter", "shift+enter", "ctrl+enter"] { tab.press(key) }
        expect rounds_opened(team) == round - 1
      }

      tab.press("tab")
    }

    // Enter in the date's calendar picked the machine's today, which isn't the scene's.
    tab.type("Due date", "")
    tab.press_in("Open round {round}", "enter")
    expect rounds_opened(team) == round
  })
}

test "a click, a double click, a tap or Space on the button opens the round, once" {
  set_time_limit(2m)
  play(() => {
    (team, round) = (gather(), each(1, 2))
    (tab, button) = (filled_in_editor(team, round), "Open round {round}")
    match each(0..4) {
      0 => tab.click(button)
      1 => tab.double_click(button)
      2 => tab.tap(button)
      else => tab.press_in(button, "space")
    }

    expect rounds_opened(team) == round and tab.is_visible("Close the round")
  })
}
