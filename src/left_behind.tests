// The rules whose analyst has left.
import test_tabs { css }
import server/scenarios { becomes_true }
import ../share/roles { Role }
import ./helpers { fill_rulebook, gather, hold_round, sample_rule }
import ./main { play }
import ./people
import ./upkeep

with scenarios, test_tabs

const close_it = "Its analyst has left. Close the round"
const hand_it_over = "Its analyst has left. Hand it over"

test "an analyst's unfinished rules wait for the admins while she's gone" {
  play(() => {
    team = gather()
    _ = hold_round(team, "Open", "", "")
    _ = hold_round(team, "Wrong", "b", "", is_closed: true)
    _ = hold_round(team, "Agreed", "abc", "abc", is_closed: true)
    shelved = hold_round(team, "Shelved", "b", "", is_closed: true)
    team.ann.send(Server.upkeep.set_archived(shelved, true))

    both: List<Text> = ["Wrong", hand_it_over, "Open", close_it]
    team.admin.set_disabled(team.ann, true)
    expect team.admin.tasks() == both and team.admin.invite("Bo", :admin).tasks() == both
    expect team.admin.invite("Amy", :analyst).tasks().is_empty()
    team.admin.set_disabled(team.ann, false)
    expect team.admin.tasks().is_empty()
    team.admin.set_role(team.ann, :tester)
    expect team.admin.tasks() == both
  })
}

test "a rule whose analyst was deleted says so, and waits for an admin" {
  play(() => {
    team = gather()
    id = team.ann.post(sample_rule())
    team.dev.answer(id, "b")
    team.ann.close(id)
    team.admin.send(Server.people.invite("Ivy", "ivy@example.com", :analyst))
    ivy = team.admin.send(Server.people.list()).first_where(it => it.is_invited)
      else panic("not listed")
    team.admin.send(Server.upkeep.hand_over(id, ivy.id))
    expect team.admin.tasks().is_empty()

    team.admin.send(Server.people.withdraw(ivy.id))
    expect team.admin.open_tab("/").is_visible(css("td", text: "No analyst"))
    expect team.admin.open_tab("/rules/{id}")
      .has_text(css("hgroup"), "Claims · No analyst · Round 1")
    expect team.admin.tasks() == ["Late notice", hand_it_over]

    team.admin.send(Server.upkeep.hand_over(id, team.ann.id))
    expect team.admin.tasks().is_empty()
    expect team.ann.tasks() == ["Late notice", "Misread in round 1. See where"]
  })
}

test "an admin's open screen follows a rule that's left behind" {
  play(() => {
    team = gather()
    id = team.ann.post(sample_rule())
    tab = team.admin.invite("Bo", :admin).open_tab("/")
    expect tab.is_visible("Nothing, for now.")
    team.admin.set_disabled(team.ann, true)
    expect becomes_true(5s, () => tab.texts(css(".task .step")) == [close_it])
    expect not tab.is_visible("Nothing, for now.")
    team.admin.close(id)
    expect becomes_true(5s, () => tab.texts(css(".task .step")) == [hand_it_over])
  })
}

// Setting the scene takes most of the time, so one scene tries every state of her account.
test "a rule in any status waits for an admin just when its analyst can't see to it" {
  set_time_limit(2m)
  play(() => {
    team = gather()
    fill_rulebook(team)
    shelved = hold_round(team, "Shelved", "", "", is_closed: true)
    team.ann.send(Server.upkeep.set_archived(shelved, true))
    unfinished: List<Text> = [
      "Reworded",
      close_it,
      "Begun",
      close_it,
      "Ready",
      close_it,
      "Thin",
      hand_it_over,
      "Wrong",
      hand_it_over,
    ]
    tab = team.admin.open_tab("/")
    for role in Role.all {
      team.admin.set_role(team.ann, role)
      for is_disabled in [true, false] {
        team.admin.set_disabled(team.ann, is_disabled)
        tab.reload()
        has_left = is_disabled or role is not :analyst | :admin
        expect tab.texts(css(".task h3, .task .step")) == if has_left { unfinished } else { [] }
      }
    }
  })
}
