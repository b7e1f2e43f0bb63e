import test_tabs { css }
import server/scenarios
import ./helpers { invited, post_sample, reword, signed_in }
import ./main { play }
import ./people
import ./rounds
import ./rule_page
import ./rulebook

with scenarios

test "only its analyst renames a rule, and not over a change that she hasn't seen" {
  play(() => {
    (ann, _) = invited("ann", :analyst)
    id = post_sample(ann)
    was = ann.send(Server.rule_page.show(id, none)).heading
    renaming = Server.upkeep.rename(id, Edit.of(was, Heading { title: "Notice" }))
    expect signed_in("admin").send(renaming) fails e and e.kind is :forbidden
    _ = ann.send(renaming)
    expect ann.send(Server.upkeep.rename(id, Edit.of(was, Heading { title: "Delay" }))) fails e
      and e.code == "changed_elsewhere"
    expect ann.send(Server.rulebook.overview()).rules[0].title == "Notice"
  })
}

test "a rule is archived between rounds, and then waits for nobody until it's restored" {
  play(() => {
    (ann, _) = invited("ann", :analyst)
    id = post_sample(ann)
    archiving = Server.upkeep.set_archived(id, true)
    expect ann.send(archiving) fails e and e.message == "Close the open round first."
    ann.send(Server.rounds.close(id, 1))
    expect invited("amy", :analyst).0.send(archiving) fails e and e.kind is :forbidden
    ann.send(archiving)
    expect ann.send(Server.rulebook.overview()).tasks.is_empty()
    expect reword(ann, id, 1, "New.") fails e
      and e.message == "Restore this rule from the archive first."
    ann.send(Server.upkeep.set_archived(id, false))
    reword(ann, id, 1, "New.")
  })
}

test "an admin hands a rule to another analyst, between rounds" {
  play(() => {
    ((ann, ann_id), (amy, amy_id)) = (invited("ann", :analyst), invited("amy", :analyst))
    (admin, id) = (signed_in("admin"), post_sample(ann))
    handing_over = Server.upkeep.hand_over(id, amy_id)
    expect admin.send(handing_over) fails e and e.message == "Close the open round first."
    admin.send(Server.rounds.close(id, 1))
    for analyst in [copy ann, copy amy] {
      expect analyst.send(handing_over) fails e and e.kind is :forbidden
    }

    admin.send(handing_over)
    expect reword(ann, id, 1, "New.") fails e and e.kind is :forbidden
    reword(amy, id, 1, "New.")
    expect ann.send(Server.rule_page.show(id, none)).stage is :watching(none)
    expect ann.send(Server.rule_page.show(id, 1)).stage is :put_away

    amy.send(Server.rounds.close(id, 2))
    admin.send(Server.people.set_disabled(ann_id, true))
    for unfit in [copy ann_id, invited("tess").1, "nobody"] {
      expect admin.send(Server.upkeep.hand_over(id, unfit)) fails e
        and e.message == "A rule can only be handed to an analyst."
    }
  })
}

// ## Through the page

test "an analyst renames a rule and archives it, which takes it off the count" with test_tabs {
  play(() => {
    (ann, _) = invited("ann", :analyst)
    (id, _) = (post_sample(ann), post_sample(ann, title: "Another"))
    tab = ann.open_tab("/rules/{id}")
    tab.click("More")
    expect tab.texts(css("[role=menuitem]")) == ["Rename"]
    tab.click("Rename")
    tab.type("Title", "Notice")
    tab.click("Save")
    expect tab.texts(css("h1")) == ["Notice"]

    tab.click("Close the round")
    tab.click("Close it")
    tab.click("More")
    tab.click("Archive")
    expect tab.is_visible("This rule has been archived.") and not tab.is_visible("Ask again")
    tab.visit("/")
    expect tab.texts(css(".stats dd")) == ["1", "0", "0", "0"]
    expect tab.texts(css("td .row-link")) == ["Another"]
    tab.click("Archived (1)")
    expect tab.texts(css("td .row-link")) == ["Notice"]
  })
}

test "an admin picks a rule's new analyst, and a reader has no menu" with test_tabs {
  play(() => {
    ((ann, _), (tess, _)) = (invited("ann", :analyst), invited("tess"))
    _ = invited("amy", :analyst)
    id = post_sample(ann)
    ann.send(Server.rounds.close(id, 1))
    expect not tess.open_tab("/rules/{id}").is_visible("More")
    tab = signed_in("admin").open_tab("/rules/{id}")
    tab.click("More")
    tab.click("Hand over")
    expect tab.texts(css("dialog option")).sorted() == ["Admin", "Choose someone", "amy", "ann"]
    tab.type("Its new analyst", "amy")
    tab.click("Hand it over")
    expect tab.has_text(css("hgroup"), "Claims · amy")
  })
}
