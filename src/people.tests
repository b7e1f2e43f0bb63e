import test_tabs { css }
import server/scenarios { TestClient, anonymous, becomes_true, checkpoint }
import ../share/roles { Role }
import ./account { joined, mailed_code, signed_in }
import ./main { play }
import ./people
import ./reset
import ./rulebook

// Returns someone whom the admin has invited, and their account's id. "Ann Lee" gets the address
// ann@example.com.
pub fn invited(full_name: UserName, role: Role = :tester) -> (TestClient, Text) {
  (admin, since) = (signed_in("admin"), checkpoint())
  name = full_name.cut(' ').0.lower_ascii()
  admin.send(Server.people.invite(full_name, "{name}@example.com", role))
  anonymous().send(Server.reset.set_password(mailed_code(name, since), "a-password"))
  (signed_in(name), id_of(admin, name))
}

fn id_of(staff: TestClient, name: Str) -> Text {
  everyone = staff.send(Server.people.list())
  copy (everyone.first_where(it => it.email == "{name}@example.com") else panic("not listed")).id
}

test "an admin invites another, demotes them, and disables them" with scenarios, test_tabs {
  play(() => {
    (office, since) = (signed_in("admin").open_tab("/"), checkpoint())
    office.click("People")
    office.click("Invite someone")
    office.type("Their name", "ann")
    office.type("Their email", "ann@example.com")
    office.type("Their role", "admin")
    office.click("Invite")
    anonymous().send(Server.reset.set_password(mailed_code("ann", since), "a-password"))

    ann = signed_in("ann")
    expect ann.send(Server.people.list()).size == 2
    office.click("Role of ann@example.com")
    office.click(css("[role=menuitemradio]", text: "Developer"))
    expect ann.send(Server.people.list()) fails e and e.kind is :forbidden
    office.click("Disable ann@example.com")
    expect ann.send(Server.people.list()) fails e and e.kind is :signed_out
  })
}

test "someone who joins sees no rules until an admin gives them a role" with scenarios, test_tabs {
  play(() => {
    (admin, bo) = (signed_in("admin"), joined("bo"))
    tab = bo.open_tab("/")
    expect tab.is_visible("You're nearly in, bo")
    expect bo.send(Server.rulebook.overview()) fails e and e.kind is :forbidden
    admin.send(Server.people.set_role(id_of(admin, "bo"), :tester))
    expect becomes_true(10s, () => tab.is_visible("No rules have been posted yet."))
  })
}

test "only an admin can invite someone, give a role or disable an account" with scenarios {
  play(() => {
    ((ann, ann_id), (_, bo_id)) = (invited("ann", each(:analyst, :developer)), invited("bo"))
    inviting = Server.people.invite("cy", "cy@example.com", :tester)
    expect ann.send(inviting) fails e and e.kind is :forbidden
    for id in [ann_id, bo_id] {
      expect ann.send(Server.people.set_role(id, :admin)) fails e and e.kind is :forbidden
      expect ann.send(Server.people.set_disabled(id, true)) fails e and e.kind is :forbidden
    }
  })
}

test "an admin can disable another, even the first, but not themselves" with scenarios {
  play(() => {
    ((ann, ann_id), first) = (invited("ann", :admin), signed_in("admin"))
    ann.send(Server.people.set_disabled(id_of(ann, "admin"), true))
    expect first.send(Server.people.list()) fails e and e.kind is :signed_out
    expect ann.send(Server.people.set_disabled(ann_id, true)) fails e and e.kind is :forbidden
  })
}
