import test_tabs { css, open_tab }
import server/scenarios { anonymous, becomes_true, wait }
import ../share/roles { Role }
import ./helpers { fill_rulebook, gather, hold_round, sample_rule, sign_in_by_form }
import ./main { play }
import ./people
import ./rulebook
import ./upkeep

test "a new server has no rules, and a sign-out clears every tab" with scenarios, test_tabs {
  play(() => {
    (_, tab) = (gather(), open_tab("/"))
    sign_in_by_form(tab, "ann", "a-password")
    expect tab.is_visible("No rules have been posted yet.")
    open_tab("/").click("Sign out")
    expect tab.is_visible("Sign in") and not tab.is_visible("No rules have been posted yet.")
    expect anonymous().send(Server.rulebook.overview()) fails e and e.kind is :signed_out
  })
}

test "the first screen counts and lists the rules by their latest round" with scenarios, test_tabs {
  play(() => {
    team = gather()
    fill_rulebook(team)
    tab = team.tess.open_tab("/")
    expect tab.texts(css(".stats dt")) == ["Open", "Misread", "Too few answers", "Understood"]
    expect tab.texts(css(".stats dd")) == ["3", "1", "1", "1"]
    expect tab.texts(css("td .row-link"))
      == ["Reworded", "Begun", "Ready", "Thin", "Wrong", "Agreed"]
    expect tab.texts(css("td .badge"))
      == ["Open", "Open", "Open", "Too few answers", "Misread", "Understood"]
    tab.type("Search", "working")
    wait(1s)
    expect tab.texts(css("td .row-link")) == ["Reworded"]
  })
}

test "a rule is listed as understood only while its latest round is" with scenarios {
  play(() => {
    team = gather()
    id = team.ann.post(sample_rule())
    var seen = List<Status>()
    for earlier, testers_answers in ["abc", "abb", "abc", "ab-"] {
      round = earlier + 1
      if round > 1 { team.ann.reword(id, earlier, "Wording {round}.") }
      team.dev.answer(id, "abc", round: round)
      team.tess.answer(id, testers_answers, round: round)
      expect team.dev.overview().rules[0].status is :open
      team.ann.close(id, round: round)
      seen.push(team.dev.overview().rules[0].status)
    }

    expect seen == [:understood, :misread, :understood, :too_few_answers]
  })
}

test "a rule moves to the top of the list when its round closes" with scenarios, test_tabs {
  play(() => {
    team = gather()
    first = team.ann.post(sample_rule(title: "First"))
    wait(1m)
    _ = team.ann.post(sample_rule(title: "Second"))
    wait(1m)
    team.ann.close(first)
    expect team.ann.open_tab("/").texts(css("td .row-link")) == ["First", "Second"]
  })
}

test "each person is shown just what's waiting for them" with scenarios, test_tabs {
  play(() => {
    team = gather()
    fill_rulebook(team)
    expect team.ann.tasks() == [
      "Ready",
      "Both roles have answered. Ready to close",
      "Thin",
      "Too few answered round 1. Ask again",
      "Wrong",
      "Misread in round 1. See where",
    ]
    expect team.dev.tasks() == ["Reworded", "Answer 3 cases", "Begun", "Finish: 2 of 3 answered"]
    expect team.tess.tasks() == ["Reworded", "Answer 3 cases"]
    expect team.admin.invite("Amy", :admin).tasks().is_empty()
  })
}

// ## When an analyst leaves

const close_it = "Its analyst has left. Close the round"
const hand_it_over = "Its analyst has left. Hand it over"

test "an analyst's unfinished rules wait for the admins while she's gone"
    with scenarios, test_tabs {
  play(() => {
    team = gather()
    _ = hold_round(team, "Open", "", "")
    _ = hold_round(team, "Wrong", "b", "", is_closed: true)
    _ = hold_round(team, "Agreed", "abc", "abc", is_closed: true)
    shelved = hold_round(team, "Shelved", "b", "", is_closed: true)
    team.ann.send(Server.upkeep.set_archived(shelved, true))

    both: List<Text> = ["Wrong", hand_it_over, "Open", close_it]
    team.admin.set_disabled(team.ann, true)
    expect team.admin.tasks() == both and team.admin.invite("Bo", :admin).tasks() == both
    expect team.admin.invite("Amy", :analyst).tasks().is_empty()
    team.admin.set_disabled(team.ann, false)
    expect team.admin.tasks().is_empty()
    team.admin.set_role(team.ann, :tester)
    expect team.admin.tasks() == both
  })
}

test "a rule whose analyst was deleted says so, and waits for an admin" with scenarios, test_tabs {
  play(() => {
    team = gather()
    id = team.ann.post(sample_rule())
    team.dev.answer(id, "b")
    team.ann.close(id)
    team.admin.send(Server.people.invite("Ivy", "ivy@example.com", :analyst))
    ivy = team.admin.send(Server.people.list()).first_where(it => it.is_invited)
      else panic("not listed")
    team.admin.send(Server.upkeep.hand_over(id, ivy.id))
    expect team.admin.tasks().is_empty()

    team.admin.send(Server.people.withdraw(ivy.id))
    expect team.admin.open_tab("/").is_visible(css("td", text: "No analyst"))
    expect team.admin.open_tab("/rules/{id}")
      .has_text(css("hgroup"), "Claims · No analyst · Round 1")
    expect team.admin.tasks() == ["Late notice", hand_it_over]

    team.admin.send(Server.upkeep.hand_over(id, team.ann.id))
    expect team.admin.tasks().is_empty()
    expect team.ann.tasks() == ["Late notice", "Misread in round 1. See where"]
  })
}

test "an admin's open screen follows a rule that's left behind" with scenarios, test_tabs {
  play(() => {
    team = gather()
    id = team.ann.post(sample_rule())
    tab = team.admin.invite("Bo", :admin).open_tab("/")
    expect tab.is_visible("Nothing, for now.")
    team.admin.set_disabled(team.ann, true)
    expect becomes_true(5s, () => tab.texts(css(".task .step")) == [close_it])
    expect not tab.is_visible("Nothing, for now.")
    team.admin.close(id)
    expect becomes_true(5s, () => tab.texts(css(".task .step")) == [hand_it_over])
  })
}

// Setting the scene takes most of the time, so one scene tries every state of her account.
test "a rule in any status waits for an admin just when its analyst can't see to it"
    with scenarios, test_tabs {
  set_time_limit(2m)
  play(() => {
    team = gather()
    fill_rulebook(team)
    shelved = hold_round(team, "Shelved", "", "", is_closed: true)
    team.ann.send(Server.upkeep.set_archived(shelved, true))
    unfinished: List<Text> = [
      "Reworded",
      close_it,
      "Begun",
      close_it,
      "Ready",
      close_it,
      "Thin",
      hand_it_over,
      "Wrong",
      hand_it_over,
    ]
    tab = team.admin.open_tab("/")
    for role in Role.all {
      team.admin.set_role(team.ann, role)
      for is_disabled in [true, false] {
        team.admin.set_disabled(team.ann, is_disabled)
        tab.reload()
        has_left = is_disabled or role is not :analyst | :admin
        expect tab.texts(css(".task h3, .task .step")) == if has_left { unfinished } else { [] }
      }
    }
  })
}
