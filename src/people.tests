import test_tabs { open_tab }
import server/scenarios { TestClient, anonymous, checkpoint, last_as_reply }
import ./account { mailed_code, sign_in_by_form, signed_in }
import ./main { play }
import ./people
import ./questions { open_office }
import ./reset
import ./roles { Role }

// Returns someone whom the admin has invited, and their account's id.
pub fn invited(name: Str, role: Role = :client) -> (TestClient, Text) {
  (admin, since) = (signed_in("admin"), checkpoint())
  admin.send(Server.people.invite(name, "{name}@example.com", role))
  anonymous().send(Server.reset.set_password(mailed_code(name, since), "a-password"))
  (signed_in(name), id_of(admin, name))
}

pub fn id_of(staff: TestClient, name: Str) -> Text {
  everyone = staff.send(Server.people.list())
  copy (everyone.first_where(it => it.email == "{name}@example.com") else panic("not listed")).id
}

test "an invitation says where it's from, and its link leads a client to their checklist"
    with scenarios, test_tabs {
  play(() => {
    (office, since) = (open_office(), checkpoint())
    office.pat.send(Server.people.invite("Ann", "ann@example.com", :client))
    tab = open_tab("/reset#{mailed_code("ann", since)}")
    mail = last_as_reply(since.outgoing_calls("MAIL ann@example.com"))
    expect mail.header("subject") == "You're invited to What We Still Need"
    expect mail.body.contains("What We Still Need")
      and mail.body.contains("a tax preparer's office")

    tab.type("Password", "a-password")
    tab.click("Set password")
    tab.click("Sign in with it")
    sign_in_by_form(tab, "ann", "a-password")
    expect tab.is_visible("We still need 2 answers from you")
  })
}

test "an admin invites someone as a preparer, demotes them, and disables them"
    with scenarios, test_tabs {
  play(() => {
    (office, since) = (signed_in("admin").open_tab("/account"), checkpoint())
    office.click("People")
    office.type("Their name", "ann")
    office.type("Their email", "ann@example.com")
    office.type("Their role", "preparer")
    office.click("Invite")
    anonymous().send(Server.reset.set_password(mailed_code("ann", since), "a-password"))

    ann = signed_in("ann")
    expect ann.send(Server.people.list()).size == 2
    office.click("Make ann@example.com client")
    expect ann.send(Server.people.list()) fails e and e.kind is :forbidden
    office.click("Disable ann@example.com")
    expect ann.send(Server.people.list()) fails e and e.kind is :signed_out
  })
}

test "preparers can't give a role, or change their equals or an admin" with scenarios {
  play(() => {
    ((ann, _), _) = (invited("ann", :preparer), invited("bo", :preparer))
    inviting = Server.people.invite("cy", "cy@example.com", :preparer)
    expect ann.send(inviting) fails e and e.kind is :forbidden
    for person in ann.send(Server.people.list()) {
      expect ann.send(Server.people.set_disabled(person.id, true)) fails e and e.kind is :forbidden
    }
  })
}

test "an admin can disable another, even the first, but not themselves" with scenarios {
  play(() => {
    ((ann, ann_id), first) = (invited("ann", :admin), signed_in("admin"))
    ann.send(Server.people.set_disabled(id_of(ann, "admin"), true))
    expect first.send(Server.people.list()) fails e and e.kind is :signed_out
    expect ann.send(Server.people.set_disabled(ann_id, true)) fails e and e.kind is :forbidden
  })
}

test "an admin is asked before a client is let into the office" with scenarios, test_tabs {
  play(() => {
    ((ann, _), office) = (invited("ann"), signed_in("admin").open_tab("/people"))
    office.click("Make ann@example.com preparer")
    expect ann.send(Server.people.list()) fails e and e.kind is :forbidden
    office.click("Add them")
    expect ann.send(Server.people.list()).size == 2
  })
}
