import calls { Edit }
import test_tabs { css }
import server/scenarios
import ./helpers { gather, sample_rule }
import ./main { play }
import ./upkeep

with scenarios

test "only its analyst renames a rule, and not over a change that she hasn't seen" {
  play(() => {
    team = gather()
    id = team.ann.post(sample_rule())
    was = team.ann.page(id).heading
    renaming = Server.upkeep.rename(id, Edit.of(was, Heading { title: "Notice" }))
    expect team.admin.send(renaming) fails e and e.kind is :forbidden
    _ = team.ann.send(renaming)
    expect team.ann.send(Server.upkeep.rename(id, Edit.of(was, Heading { title: "Delay" }))) fails e
      and e.code == "changed_elsewhere"
    expect team.ann.overview().rules[0].title == "Notice"
  })
}

test "a rule is archived between rounds, and then waits for nobody until it's restored" {
  play(() => {
    team = gather()
    id = team.ann.post(sample_rule())
    archiving = Server.upkeep.set_archived(id, true)
    expect team.ann.send(archiving) fails e and e.message == "Close the open round first."
    team.ann.close(id)
    expect team.admin.invite("Amy", :analyst).send(archiving) fails e and e.kind is :forbidden
    team.ann.send(archiving)
    expect team.ann.overview().tasks.is_empty()
    expect team.ann.reword(id, 1, "New.") fails e
      and e.message == "Restore this rule from the archive first."
    team.ann.send(Server.upkeep.set_archived(id, false))
    team.ann.reword(id, 1, "New.")
  })
}

test "an admin hands a rule to another analyst, between rounds" {
  play(() => {
    team = gather()
    (amy, id) = (team.admin.invite("Amy", :analyst), team.ann.post(sample_rule()))
    handing_over = Server.upkeep.hand_over(id, amy.id)
    expect team.admin.send(handing_over) fails e and e.message == "Close the open round first."
    team.admin.close(id)
    for analyst in [copy team.ann, copy amy] {
      expect analyst.send(handing_over) fails e and e.kind is :forbidden
    }

    team.admin.send(handing_over)
    expect team.ann.reword(id, 1, "New.") fails e and e.kind is :forbidden
    amy.reword(id, 1, "New.")
    expect team.ann.page(id).stage is :watching(none)
    expect team.ann.page(id, round: 1).stage is :put_away

    amy.close(id, round: 2)
    team.admin.set_disabled(team.ann, true)
    for unfit in [copy team.ann.id, copy team.tess.id, "nobody"] {
      expect team.admin.send(Server.upkeep.hand_over(id, unfit)) fails e
        and e.message == "A rule can only be handed to an analyst."
    }
  })
}

// ## Through the page

test "an analyst renames a rule and archives it, which takes it off the count" with test_tabs {
  play(() => {
    team = gather()
    (id, _) = (team.ann.post(sample_rule()), team.ann.post(sample_rule(title: "Another")))
    tab = team.ann.open_tab("/rules/{id}")
    tab.click("More")
    expect tab.texts(css("[role=menuitem]")) == ["Rename"]
    tab.click("Rename")
    tab.type("Title", "Notice")
    tab.click("Save")
    expect tab.texts(css("h1")) == ["Notice"]

    tab.click("Close the round")
    tab.click("Close it")
    tab.click("More")
    tab.click("Archive")
    expect tab.is_visible("This rule has been archived.") and not tab.is_visible("Ask again")
    tab.visit("/")
    expect tab.texts(css(".stats dd")) == ["1", "0", "0", "0"]
    expect tab.texts(css("td .row-link")) == ["Another"]
    tab.click("Archived (1)")
    expect tab.texts(css("td .row-link")) == ["Notice"]
  })
}

test "an admin picks a rule's new analyst, and a reader has no menu" with test_tabs {
  play(() => {
    team = gather()
    _ = team.admin.invite("Amy", :analyst)
    id = team.ann.post(sample_rule())
    team.ann.close(id)
    expect not team.tess.open_tab("/rules/{id}").is_visible("More")
    tab = team.admin.open_tab("/rules/{id}")
    tab.click("More")
    tab.click("Hand over")
    expect tab.texts(css("dialog option")).sorted() == ["Admin", "Amy", "Ann", "Choose someone"]
    tab.type("Its new analyst", "Amy")
    tab.click("Hand it over")
    expect tab.has_text(css("hgroup"), "Claims · Amy")
  })
}
