import test_tabs { css }
import server/scenarios { anonymous, becomes_true, checkpoint }
import ./helpers { first_admin, gather, id_of, joined, mailed_code, signed_in }
import ./main { play }
import ./people
import ./reset
import ./rulebook

test "an admin invites another, demotes them, and disables them" with scenarios, test_tabs {
  play(() => {
    (office, since) = (signed_in("admin").open_tab("/"), checkpoint())
    office.click("People")
    office.click("Invite someone")
    office.type("Their name", "ann")
    office.type("Their email", "ann@example.com")
    office.type("Their role", "admin")
    office.click("Invite")
    anonymous().send(Server.reset.set_password(mailed_code("ann", since), "a-password"))

    ann = signed_in("ann")
    expect ann.send(Server.people.list()).size == 2
    office.click("Role of ann@example.com")
    office.click(css("[role=menuitemradio]", text: "Developer"))
    expect ann.send(Server.people.list()) fails e and e.kind is :forbidden
    office.click("Disable ann@example.com")
    expect ann.send(Server.people.list()) fails e and e.kind is :signed_out
  })
}

test "someone who joins sees no rules until an admin gives them a role" with scenarios, test_tabs {
  play(() => {
    (admin, bo) = (signed_in("admin"), joined("bo"))
    tab = bo.open_tab("/")
    expect tab.is_visible("You're nearly in, bo")
    expect bo.send(Server.rulebook.overview()) fails e and e.kind is :forbidden
    admin.send(Server.people.set_role(id_of(admin, "bo"), :tester))
    expect becomes_true(10s, () => tab.is_visible("No rules have been posted yet."))
  })
}

test "only an admin can invite someone, give a role or disable an account" with scenarios {
  play(() => {
    team = gather()
    other = each(team.ann, team.dev)
    inviting = Server.people.invite("cy", "cy@example.com", :tester)
    expect other.send(inviting) fails e and e.kind is :forbidden
    for person in [copy other, copy team.tess] {
      expect other.set_role(person, :admin) fails e and e.kind is :forbidden
      expect other.set_disabled(person, true) fails e and e.kind is :forbidden
    }
  })
}

test "an admin can disable another, even the first, but not themselves" with scenarios {
  play(() => {
    first = first_admin()
    ann = first.invite("Ann", :admin)
    ann.set_disabled(first, true)
    expect first.send(Server.people.list()) fails e and e.kind is :signed_out
    expect ann.set_disabled(ann, true) fails e and e.kind is :forbidden
  })
}
