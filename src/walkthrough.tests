// The example in README.md, step by step.
import test_tabs { BrowserTab, css, open_tab }
import server/scenarios { checkpoint, wait }
import ./helpers { mailed_code, sign_in_by_form }
import ./main { play }

// Returns the invitee's own browser, signed in.
fn invite_by_form(admin: BrowserTab, name: Str, role: Str) -> BrowserTab {
  since = checkpoint()
  admin.click("Invite someone")
  admin.type("Their name", name)
  admin.type("Their email", "{name.lower_ascii()}@example.com")
  admin.type("Their role", role)
  admin.click("Invite")
  tab = open_tab("/reset#{mailed_code(name, since)}", browser: name)
  tab.type("Password", "a-password")
  tab.click("Set password")
  tab.click("Sign in with it")
  sign_in_by_form(tab, name.lower_ascii(), "a-password")
  tab
}

test "README.md's example goes from signing in to a closed round" with scenarios, test_tabs {
  play(() => {
    admin = open_tab("/")
    sign_in_by_form(admin, "admin", "a-password")
    admin.click("People")
    dev = invite_by_form(admin, "Dev", "Developer")
    tess = invite_by_form(admin, "Tess", "Tester")
    for button in ["Rules", "Post a rule", "Start from an example", "Open round 1"] {
      admin.click(button)
    }

    wait(2s)
    for (reader, second) in [(dev, "2B: Reject it as late"), (tess, "2A: Accept it as on time")] {
      reader.click(css(".task"))
      for choice in ["1A: Accept it as on time", second, "3C: Send it to a handler"] {
        reader.click(choice)
      }
    }

    admin.click("Close the round")
    admin.click("Close it")
    expect admin.texts(css(".verdict :is(h2, li, p)")) == [
      "This wording wasn't read as intended",
      "1 developer answered every case",
      "1 tester answered every case",
      "5 of 6 answers matched the analyst's",
      "Case 2: The only developer who answered chose “Reject it as late”.",
    ]
    expect admin.is_visible("Reword the rule")
  })
}
