// Which presses in the two editors open a round.
import test_tabs { BrowserTab, css }
import server/scenarios { wait }
import ./helpers { Team, gather, rule_for }
import ./main { play }

with scenarios, test_tabs

fn rounds_opened(team: Team) -> Int { team.ann.overview().rules.sum(rule => rule.round) }

// Returns Ann's editor for round 1 or 2, filled in so that the round could open.
fn filled_in_editor(team: Team, round: Int) -> BrowserTab {
  if round == 1 {
    tab = team.ann.open_tab("/new")
    tab.click("Start from an example")
    return tab
  }

  id = team.ann.post(rule_for([team.dev, team.tess]))
  team.ann.close(id)
  tab = team.ann.open_tab("/rules/{id}/reword")
  tab.type("Situation in case 1", "A flood is reported on day 32.")
  tab
}

test "Enter in a field leaves the analyst in the editor, with all that she wrote" {
  play(() => {
    team = gather()
    tab = filled_in_editor(team, 1)
    wording = tab.value("Wording")
    tab.type("Readers", "Tesa")
    expect tab.is_visible("No matches")
    tab.press("enter")
    expect rounds_opened(team) == 0 and tab.value("Readers") == "Tesa"

    for field in ["Title", "Area", "Outcome 1A", "Reason in case 1", "Due date", "Intend 1A"] {
      tab.press_in(field, "enter")
      expect rounds_opened(team) == 0
    }

    expect tab.value("Title") == "Late notice of a claim" and tab.value("Area") == "Claims"
    expect tab.value("Outcome 1A") == "Accept it as on time" and tab.is_checked("Intend 1A")
    tab.press_in("Wording", "enter")
    expect tab.value("Wording").has('\n') and tab.value("Wording").replace("\n", "") == wording

    for name in ["Dev", "Tess"] {
      tab.type("Readers", name)
      tab.press("enter")
    }

    tab.press_in("Open round 1", "enter")
    expect tab.texts(css(".named .name")) == ["Dev Developer", "Tess Tester"]
  })
}

test "Enter on a name that isn't found doesn't open a later round" {
  play(() => {
    team = gather()
    tab = filled_in_editor(team, 2)
    tab.type("Readers", "Tesa")
    tab.press("enter")
    expect rounds_opened(team) == 1
    expect tab.value("Situation in case 1") == "A flood is reported on day 32."
  })
}

// This goes by Tab, so it reaches any field that's added later. It also finds another button that
// would send the form, since Enter in a field presses that.
test "Enter opens a round only on its button, wherever else the focus is in the editor" {
  set_time_limit(4m)
  play(() => {
    (team, round) = (gather(), each(1, 2))
    tab = filled_in_editor(team, round)
    if each(false, true) {  // A draft that has come back has a button of its own.
      wait(2s)
      tab.reload()
    }

    tab.focus(if round == 1 { "Title" } else { "Wording" })
    while not tab.is_focused("Open round {round}") {
      if tab.count(css("button:focus")) == 0 {
        for key in ["enter", "shift+enter", "ctrl+enter"] { tab.press(key) }
        expect rounds_opened(team) == round - 1
      }

      tab.press("tab")
    }

    // Enter in the date's calendar picked the machine's today, which isn't the scene's.
    tab.type("Due date", "")
    tab.press_in("Open round {round}", "enter")
    expect rounds_opened(team) == round
  })
}

test "a click, a double click, a tap or Space on the button opens the round, once" {
  set_time_limit(2m)
  play(() => {
    (team, round) = (gather(), each(1, 2))
    (tab, button) = (filled_in_editor(team, round), "Open round {round}")
    match each(0..4) {
      0 => tab.click(button)
      1 => tab.double_click(button)
      2 => tab.tap(button)
      else => tab.press_in(button, "space")
    }

    expect rounds_opened(team) == round and tab.is_visible("Close the round")
  })
}
