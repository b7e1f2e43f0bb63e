import test_tabs { css, open_tab }
import server/scenarios { TestClient, anonymous, becomes_true, wait }
import ../share/questions { Title }
import ../share/roles { Role }
import ./helpers { answer, invited, post_sample, reword, sign_in_by_form, signed_in }
import ./main { play }
import ./people
import ./rounds
import ./upkeep

test "a new server has no rules, and a sign-out clears every tab" with scenarios, test_tabs {
  play(() => {
    (_, tab) = (invited("ann"), open_tab("/"))
    sign_in_by_form(tab, "ann", "a-password")
    expect tab.is_visible("No rules have been posted yet.")
    open_tab("/").click("Sign out")
    expect tab.is_visible("Sign in") and not tab.is_visible("No rules have been posted yet.")
    expect anonymous().send(Server.rulebook.overview()) fails e and e.kind is :signed_out
  })
}

// Posts a rule that Dev and Tess answer like this, a minute after the one before.
fn ask(
  team: [TestClient],
  title: Title,
  by_dev: Str,
  by_tess: Str,
  is_closed: Bool = false,
) -> Text {
  wait(1m)
  id = post_sample(team[0], title: title)
  answer(team[1], id, by_dev)
  answer(team[2], id, by_tess)
  if is_closed { team[0].send(Server.rounds.close(id, 1)) }
  id
}

// Returns Ann, Dev and Tess.
fn busy_team() -> List<TestClient> {
  team: List<TestClient> = [
    invited("ann", :analyst).0,
    invited("dev", :developer).0,
    invited("tess").0,
  ]
  _ = ask(team, "Agreed", "abc", "abc", is_closed: true)
  _ = ask(team, "Wrong", "abc", "abb", is_closed: true)
  _ = ask(team, "Thin", "abc", "", is_closed: true)
  _ = ask(team, "Ready", "abc", "bbb")
  _ = ask(team, "Begun", "a-c", "abc")
  reword(team[0], ask(team, "Reworded", "abc", "abc", is_closed: true), 1, "Use working days.")
  team
}

test "the first screen counts and lists the rules by their latest round" with scenarios, test_tabs {
  play(() => {
    tab = busy_team()[2].open_tab("/")
    expect tab.texts(css(".stats dt")) == ["Open", "Misread", "Too few answers", "Understood"]
    expect tab.texts(css(".stats dd")) == ["3", "1", "1", "1"]
    expect tab.texts(css("td .row-link"))
      == ["Reworded", "Begun", "Ready", "Thin", "Wrong", "Agreed"]
    expect tab.texts(css("td .badge"))
      == ["Open", "Open", "Open", "Too few answers", "Misread", "Understood"]
    tab.type("Search", "working")
    wait(1s)
    expect tab.texts(css("td .row-link")) == ["Reworded"]
  })
}

test "a rule is listed as understood only while its latest round is" with scenarios {
  play(() => {
    ((ann, _), (dev, _)) = (invited("ann", :analyst), invited("dev", :developer))
    (tess, _) = invited("tess")
    id = post_sample(ann)
    var seen = List<Status>()
    for earlier, testers_answers in ["abc", "abb", "abc", "ab-"] {
      round = earlier + 1
      if round > 1 { reword(ann, id, earlier, "Wording {round}.") }
      answer(dev, id, "abc", round: round)
      answer(tess, id, testers_answers, round: round)
      expect dev.send(Server.rulebook.overview()).rules[0].status is :open
      ann.send(Server.rounds.close(id, round))
      seen.push(dev.send(Server.rulebook.overview()).rules[0].status)
    }

    expect seen == [:understood, :misread, :understood, :too_few_answers]
  })
}

test "a rule moves to the top of the list when its round closes" with scenarios, test_tabs {
  play(() => {
    (ann, _) = invited("ann", :analyst)
    first = post_sample(ann, title: "First")
    wait(1m)
    _ = post_sample(ann, title: "Second")
    wait(1m)
    ann.send(Server.rounds.close(first, 1))
    expect ann.open_tab("/").texts(css("td .row-link")) == ["First", "Second"]
  })
}

test "each person is shown just what's waiting for them" with scenarios, test_tabs {
  play(() => {
    team = busy_team()
    expect tasks_of(team[0]) == [
      "Ready",
      "Both roles have answered. Ready to close",
      "Thin",
      "Too few answered round 1. Ask again",
      "Wrong",
      "Misread in round 1. See where",
    ]
    expect tasks_of(team[1]) == ["Reworded", "Answer 3 cases", "Begun", "Finish: 2 of 3 answered"]
    expect tasks_of(team[2]) == ["Reworded", "Answer 3 cases"]
    expect tasks_of(invited("amy", :admin).0).is_empty()
  })
}

fn tasks_of(person: TestClient) -> List<Text> {
  person.open_tab("/").texts(css(".task h3, .task .step"))
}

// ## When an analyst leaves

const close_it = "Its analyst has left. Close the round"
const hand_it_over = "Its analyst has left. Hand it over"

test "an analyst's unfinished rules wait for the admins while she's gone"
    with scenarios, test_tabs {
  play(() => {
    (admin, (ann, ann_id)) = (signed_in("admin"), invited("ann", :analyst))
    team: List<TestClient> = [ann, invited("dev", :developer).0, invited("tess").0]
    _ = ask(team, "Open", "", "")
    _ = ask(team, "Wrong", "b", "", is_closed: true)
    _ = ask(team, "Agreed", "abc", "abc", is_closed: true)
    team[0].send(Server.upkeep.set_archived(ask(team, "Shelved", "b", "", is_closed: true), true))

    both: List<Text> = ["Wrong", hand_it_over, "Open", close_it]
    admin.send(Server.people.set_disabled(ann_id, true))
    expect tasks_of(admin) == both and tasks_of(invited("bo", :admin).0) == both
    expect tasks_of(invited("amy", :analyst).0).is_empty()
    admin.send(Server.people.set_disabled(ann_id, false))
    expect tasks_of(admin).is_empty()
    admin.send(Server.people.set_role(ann_id, :tester))
    expect tasks_of(admin) == both
  })
}

test "a rule whose analyst was deleted says so, and waits for an admin" with scenarios, test_tabs {
  play(() => {
    (admin, (ann, ann_id)) = (signed_in("admin"), invited("ann", :analyst))
    id = post_sample(ann)
    answer(invited("dev", :developer).0, id, "b")
    ann.send(Server.rounds.close(id, 1))
    admin.send(Server.people.invite("Ivy", "ivy@example.com", :analyst))
    ivy = admin.send(Server.people.list()).first_where(it => it.is_invited) else panic("not listed")
    admin.send(Server.upkeep.hand_over(id, ivy.id))
    expect tasks_of(admin).is_empty()

    admin.send(Server.people.withdraw(ivy.id))
    expect admin.open_tab("/").is_visible(css("td", text: "No analyst"))
    expect admin.open_tab("/rules/{id}").has_text(css("hgroup"), "Claims · No analyst · Round 1")
    expect tasks_of(admin) == ["Late notice", hand_it_over]

    admin.send(Server.upkeep.hand_over(id, ann_id))
    expect tasks_of(admin).is_empty()
    expect tasks_of(ann) == ["Late notice", "Misread in round 1. See where"]
  })
}

test "an admin's open screen follows a rule that's left behind" with scenarios, test_tabs {
  play(() => {
    (admin, (ann, ann_id)) = (signed_in("admin"), invited("ann", :analyst))
    id = post_sample(ann)
    tab = invited("bo", :admin).0.open_tab("/")
    expect tab.is_visible("Nothing, for now.")
    admin.send(Server.people.set_disabled(ann_id, true))
    expect becomes_true(5s, () => tab.texts(css(".task .step")) == [close_it])
    expect not tab.is_visible("Nothing, for now.")
    admin.send(Server.rounds.close(id, 1))
    expect becomes_true(5s, () => tab.texts(css(".task .step")) == [hand_it_over])
  })
}

// Setting the scene takes most of the time, so one scene tries every state of her account.
test "a rule in any status waits for an admin just when its analyst can't see to it"
    with scenarios, test_tabs {
  set_time_limit(2m)
  play(() => {
    (team, admin) = (busy_team(), signed_in("admin"))
    team[0].send(Server.upkeep.set_archived(ask(team, "Shelved", "", "", is_closed: true), true))
    ann = admin.send(Server.people.list()).first_where(it => it.name == "ann")
      else panic("not listed")
    unfinished: List<Text> = [
      "Reworded",
      close_it,
      "Begun",
      close_it,
      "Ready",
      close_it,
      "Thin",
      hand_it_over,
      "Wrong",
      hand_it_over,
    ]
    tab = admin.open_tab("/")
    for role in Role.all {
      admin.send(Server.people.set_role(ann.id, role))
      for is_disabled in [true, false] {
        admin.send(Server.people.set_disabled(ann.id, is_disabled))
        tab.reload()
        has_left = is_disabled or role is not :analyst | :admin
        expect tab.texts(css(".task h3, .task .step")) == if has_left { unfinished } else { [] }
      }
    }
  })
}
