import test_tabs { css, open_tab }
import server/scenarios { TestClient, anonymous, checkpoint, last_as_reply, wait }
import ./clients
import ./main { play }
import ./reset
import ./helpers/accounts { id_of, invited, mailed_code, sign_in_by_form, signed_in }
import ./helpers/office { open_office }

test "an invitation says where it's from, and its link leads a client to their checklist"
    with scenarios, test_tabs {
  play(() => {
    (office, since) = (open_office(), checkpoint())
    office.pat.send(Server.people.invite("Ann", "ann@example.com", :client))
    tab = open_tab("/reset#{mailed_code("ann", since)}")
    mail = last_as_reply(since.outgoing_calls("MAIL ann@example.com"))
    expect mail.header("subject") == "You're invited to What We Still Need"
    expect mail.body.contains("What We Still Need")
      and mail.body.contains("a tax preparer's office")

    tab.type("Password", "a-password")
    tab.click("Set password")
    tab.click("Sign in with it")
    sign_in_by_form(tab, "ann", "a-password")
    expect tab.is_visible("We still need 2 answers from you")
  })
}

test "an admin invites someone as a preparer, demotes them, and disables them"
    with scenarios, test_tabs {
  play(() => {
    (office, since) = (signed_in("admin").open_tab("/account"), checkpoint())
    office.click("People")
    office.type("Their name", "ann")
    office.type("Their email", "ann@example.com")
    office.type("Their role", "preparer")
    office.click("Invite")
    anonymous().send(Server.reset.set_password(mailed_code("ann", since), "a-password"))

    ann = signed_in("ann")
    expect ann.send(Server.people.list()).size == 2
    office.click("Make ann@example.com client")
    expect ann.send(Server.people.list()) fails e and e.kind is :forbidden
    office.click("Disable ann@example.com")
    expect ann.send(Server.people.list()) fails e and e.kind is :signed_out
  })
}

test "preparers can't give a role, or change their equals or an admin" with scenarios {
  play(() => {
    ((ann, _), _) = (invited("ann", :preparer), invited("bo", :preparer))
    inviting = Server.people.invite("cy", "cy@example.com", :preparer)
    expect ann.send(inviting) fails e and e.kind is :forbidden
    for person in ann.send(Server.people.list()) {
      expect ann.send(Server.people.set_disabled(person.id, true)) fails e and e.kind is :forbidden
    }
  })
}

test "an admin can disable another, even the first, but not themselves" with scenarios {
  play(() => {
    ((ann, ann_id), first) = (invited("ann", :admin), signed_in("admin"))
    ann.send(Server.people.set_disabled(id_of(ann, "admin"), true))
    expect first.send(Server.people.list()) fails e and e.kind is :signed_out
    expect ann.send(Server.people.set_disabled(ann_id, true)) fails e and e.kind is :forbidden
  })
}

test "an admin is asked before a client is let into the office" with scenarios, test_tabs {
  play(() => {
    ((ann, _), office) = (invited("ann"), signed_in("admin").open_tab("/people"))
    office.click("Make ann@example.com preparer")
    expect ann.send(Server.people.list()) fails e and e.kind is :forbidden
    office.click("Add them")
    expect ann.send(Server.people.list()).size == 2
  })
}

fn listed_years(preparer: TestClient) -> Text {
  preparer.send(Server.clients.list()).map(it => "{it.name} {it.year}").join(", ")
}

test "an invitation offers last calendar year, and takes any from 2000 to 2100"
    with scenarios, test_tabs {
  (path, label, button) = each(
    ("/clients", "Their first tax year", "Send invitation"),
    ("/people", "Their first tax year, as a client", "Invite"),
  )

  play(() => {
    admin = signed_in("admin")
    tab = admin.open_tab(if path == "/people" { "/people" } else { "/clients" })
    if path == "/clients" { tab.click("Invite a client") }
    expect tab.value(label) == "2026"
    tab.type("Their name", "Ann")
    tab.type("Their email", "ann@example.com")
    for year in ["1999", "2101"] {
      tab.type(label, year)
      tab.click(button)
      expect tab.is_visible("Enter a year from 2000 to 2100.") and listed_years(admin) == ""
    }

    tab.type(label, "2027")
    tab.click(button)
    _ = (invited("bo"), invited("cy", year: 2000), invited("di", year: 2100))
    expect listed_years(admin) == "Ann 2027, bo 2026, cy 2000, di 2100"
  })
}

test "a direct call can't invite someone for 1999 or 2101" with scenarios {
  play(() => {
    admin = signed_in("admin")
    for (year, status) in [(1999, 400), (2101, 400), (2100, 200)] {
      body = `{"name": "Ann", "email": "ann@example.com", "role": "client", "year": ` + "{year}}"
      expect admin.post("/_calls/people/invite", body).status() == status
    }
  })
}

test "inviting someone again keeps their year, unless the first invitation was deleted"
    with scenarios {
  play(() => {
    admin = signed_in("admin")
    for year in [some(Year(2024)), none, some(Year(2027))] {
      admin.send(Server.people.invite("Ann", "ann@example.com", :client, year))
      expect listed_years(admin) == "Ann 2024"
    }

    admin.send(Server.people.withdraw(id_of(admin, "ann")))
    admin.send(Server.people.invite("Ann", "ann@example.com", :client, 2027))
    expect listed_years(admin) == "Ann 2027"
  })
}

test "both pages and a reminder name the client's year" with scenarios, test_tabs {
  play(() => {
    (office, (ann, ann_id)) = (open_office(), invited("ann", year: 2024))
    (tab, since) = (office.pat.open_tab("/clients/{ann_id}"), checkpoint())
    expect tab.is_visible("Tax year 2024") and ann.open_tab("/").is_visible("Tax year 2024")
    tab.click("Email a reminder")
    wait(1m)
    expect last_as_reply(since.outgoing_calls("MAIL ann@example.com")).header("subject")
      == "What we still need for your 2024 tax return"
    tab.visit("/clients")
    expect tab.texts(css("tbody tr > :nth-child(2)")) == ["2024"]
  })
}
