// The "Readers" field of the two editors.
import test_tabs { BrowserTab, css }
import server/scenarios { wait }
import ../share/roles { Role }
import ./helpers { first_admin, gather, rule_for }
import ./main { play }

with scenarios, test_tabs

fn pick(tab: BrowserTab, typed: Str) {
  tab.type("Readers", typed)
  tab.click(css("[role=option]"))
}

test "an analyst picks readers by name, is told that she needs both roles, and keeps her draft" {
  play(() => {
    tab = gather().ann.open_tab("/new")
    tab.click("Start from an example")
    tab.type("Readers", "tester")
    expect tab.texts(css("[role=option]")) == ["Tess (tester)", "Tom (tester)"]
    pick(tab, "dan")
    tab.click("Open round 1")
    expect tab.is_visible("Name at least one developer and one tester.")
    pick(tab, "tom")
    wait(2s)
    tab.reload()
    expect tab.texts(css(".chip")) == ["Dan (developer) ×", "Tom (tester) ×"]
    tab.click("Open round 1")
    expect tab.texts(css(".named .name")) == ["Dan Developer", "Tom Tester"]
  })
}

fn listed(tab: BrowserTab, typed: Str) -> List<Text> {
  tab.type("Readers", typed)
  tab.texts(css("[role=option]")).map(label => Text(label.cut_text(" (").0))
}

test "the reader whose name is typed is listed first, and Enter picks the first or the one moved to" {
  play(() => {
    team = gather()
    _ = (team.admin.invite("Eve", :tester), team.admin.invite("Steve", :developer))
    tab = team.ann.open_tab("/new")
    expect listed(tab, "Dev") == ["Dev", "Dan", "Steve"]
    expect listed(tab, "Tes") == ["Tess", "Eve", "Tom"]
    expect listed(tab, "tester") == ["Eve", "Tess", "Tom"]
    expect listed(tab, "eve") == ["Eve", "Steve", "Dan", "Dev"]
    tab.press("enter")
    tab.type("Readers", "Dev")
    tab.press("down")
    tab.press("enter")
    expect tab.texts(css(".chip")) == ["Eve (tester) ×", "Dan (developer) ×"]
  })
}

// These are in the order of the whole list. Each name is inside another, or inside a role.
const lookalikes: List<(Text, Role)> = [
  ("Adele", :developer),
  ("Chester", :developer),
  ("Del", :developer),
  ("Lope", :developer),
  ("Steve", :developer),
  ("Ada", :tester),
  ("EL", :tester),
  ("Ester", :tester),
  ("Eve", :tester),
]

test "any part of a name lists whole names, then names that have it, and then the rest" {
  set_time_limit(3m)
  play(() => {
    admin = first_admin()
    for (name, role) in lookalikes { _ = admin.invite(name, role) }
    tab = admin.invite("Ann", :analyst).open_tab("/new")
    var parts = Set<Text>()
    for (name, _) in lookalikes {
      for at in 0..name.size {
        parts.add(name[at..].lower_ascii())
        parts.add(name[..=at].upper_ascii())
      }
    }

    for typed in parts {
      wanted = typed.lower_ascii()
      var whole = List<Text>(), inside = List<Text>(), rest = List<Text>()
      for (name, role) in lookalikes {
        if name.lower_ascii() == wanted {
          whole.push(name)
        } else if name.lower_ascii().contains(wanted) {
          inside.push(name)
        } else if role.name.contains(wanted) {
          rest.push(name)
        }
      }

      expect (typed, listed(tab, typed)) == (typed, whole + inside + rest)
    }
  })
}

test "a reader who's disabled while she writes is refused, and can be taken out" {
  play(() => {
    team = gather()
    tab = team.ann.open_tab("/new")
    tab.click("Start from an example")
    for typed in ["dan", "tess", "tom"] { pick(tab, typed) }
    team.admin.set_disabled(team.tom, true)
    wait(5s)
    tab.click("Open round 1")
    expect tab.is_visible("Only a developer or a tester who can sign in can be named.")
    tab.click("Remove: Someone who can't be named")
    tab.click("Open round 1")
    expect tab.texts(css(".named .name")) == ["Dan Developer", "Tess Tester"]
  })
}

test "the example isn't offered once it would replace her readers" {
  play(() => {
    tab = gather().ann.open_tab("/new")
    pick(tab, "dan")
    expect not tab.is_visible("Start from an example")
  })
}

test "a half-written later round outlasts a reload, and a change in who can be named" {
  play(() => {
    team = gather()
    id = team.ann.post(rule_for([team.dev, team.dan, team.tess]))
    team.ann.close(id)
    tab = team.ann.open_tab("/rules/{id}/reword")
    tab.type("Wording", "Mine.")
    pick(tab, "tom")
    wait(2s)
    tab.reload()
    expect tab.value("Wording") == "Mine." and tab.count(css(".chip")) == 4

    team.admin.set_disabled(team.dan, true)
    wait(5s)
    expect tab.value("Wording") == "Mine."
    expect tab.texts(css(".chip"))[0] == "Someone who can't be named ×"
    tab.reload()
    tab.click("Continue here")
    expect tab.value("Wording") == "Mine." and tab.count(css(".chip")) == 4
  })
}
