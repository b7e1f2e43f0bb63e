// The list of rules, and what is waiting for each person.
import test_tabs { css, open_tab }
import server/scenarios { anonymous, wait }
import ./helpers { fill_rulebook, gather, sample_rule, sign_in_by_form }
import ./main { play }
import ./rulebook

test "a new server has no rules, and a sign-out clears every tab" with scenarios, test_tabs {
  play(() => {
    (_, tab) = (gather(), open_tab("/"))
    sign_in_by_form(tab, "ann", "a-password")
    expect tab.is_visible("No rules have been posted yet.")
    open_tab("/").click("Sign out")
    expect tab.is_visible("Sign in") and not tab.is_visible("No rules have been posted yet.")
    expect anonymous().send(Server.rulebook.overview()) fails e and e.kind is :signed_out
  })
}

test "the first screen counts and lists the rules by their latest round" with scenarios, test_tabs {
  play(() => {
    team = gather()
    fill_rulebook(team)
    tab = team.tess.open_tab("/")
    expect tab.texts(css(".stats dt")) == ["Open", "Misread", "Too few answers", "Understood"]
    expect tab.texts(css(".stats dd")) == ["3", "1", "1", "1"]
    expect tab.texts(css("td .row-link"))
      == ["Reworded", "Begun", "Ready", "Thin", "Wrong", "Agreed"]
    expect tab.texts(css("td .badge"))
      == ["Open", "Open", "Open", "Too few answers", "Misread", "Understood"]
    tab.type("Search", "working")
    wait(1s)
    expect tab.texts(css("td .row-link")) == ["Reworded"]
  })
}

test "a rule is listed as understood only while its latest round is" with scenarios {
  play(() => {
    team = gather()
    id = team.ann.post(sample_rule())
    var seen = List<Status>()
    for earlier, testers_answers in ["abc", "abb", "abc", "ab-"] {
      round = earlier + 1
      if round > 1 { team.ann.reword(id, earlier, "Wording {round}.") }
      team.dev.answer(id, "abc", round: round)
      team.tess.answer(id, testers_answers, round: round)
      expect team.dev.overview().rules[0].status is :open
      team.ann.close(id, round: round)
      seen.push(team.dev.overview().rules[0].status)
    }

    expect seen == [:understood, :misread, :understood, :too_few_answers]
  })
}

test "a rule moves to the top of the list when its round closes" with scenarios, test_tabs {
  play(() => {
    team = gather()
    first = team.ann.post(sample_rule(title: "First"))
    wait(1m)
    _ = team.ann.post(sample_rule(title: "Second"))
    wait(1m)
    team.ann.close(first)
    expect team.ann.open_tab("/").texts(css("td .row-link")) == ["First", "Second"]
  })
}

test "each person is shown just what's waiting for them" with scenarios, test_tabs {
  play(() => {
    team = gather()
    fill_rulebook(team)
    expect team.ann.tasks() == [
      "Ready",
      "Both roles have answered. Ready to close",
      "Thin",
      "Too few answered round 1. Ask again",
      "Wrong",
      "Misread in round 1. See where",
    ]
    expect team.dev.tasks() == ["Reworded", "Answer 3 cases", "Begun", "Finish: 2 of 3 answered"]
    expect team.tess.tasks() == ["Reworded", "Answer 3 cases"]
    expect team.admin.invite("Amy", :admin).tasks().is_empty()
  })
}
