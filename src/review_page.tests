// A preparer's screen for one client.
import test_tabs { css }
import server/scenarios { becomes_true }
import ./answers { give, own_item }
import ./checklist_page { badges, figures, press }
import ./documents { landlord, upload }
import ./main { play }
import ./questions { open_office }
import ./reviews { judge }

with scenarios, test_tabs

test "a preparer reads each answer, checks one and sends one back" {
  play(() => {
    office = open_office()
    (ann, ann_id) = landlord(office, "ann")
    give(ann, office.rent, "18400.5")
    upload(ann, office.lease, "lease.pdf")
    tab = office.pat.open_tab("/clients/{ann_id}")
    expect tab.texts(css(".answer")) == ["Yes", "Yes", "$18,400.50"]
    expect office.pat.get(tab.attribute(css(".file"), "href") else "").contains("%PDF")

    press(tab, office.rental, "Mark checked")
    press(tab, office.rent, "Send back")
    tab.type("Note for the client", " ")
    tab.click("Send note")
    expect tab.is_visible("Write a note of up to 1,000 characters.")
    tab.type("Note for the client", "With the deposit?")
    tab.click("Send note")
    expect badges(tab) == "Checked, To check, Sent back, To check, Not answered"
    expect tab.texts(css("[role=tab]")) == ["All (5)", "To check (2)", "Owed (2)", "Retired (0)"]
    expect tab.texts(css(".owed a")) == ["Rent received?", "Any gifts?"]
    expect figures(tab) == "1 2 1 1" and tab.is_visible("Admin wrote “With the deposit?”")

    tab.click("To check (2)")
    expect tab.texts(css(".item h3")) == ["Let it out?", "The lease"]
    tab.click(css(".owed a", text: "Rent received?"))
    press(tab, office.rent, "Take back note")
    press(tab, office.rental, "Uncheck")
    expect figures(tab) == "0 4 0 1"
  })
}

test "an answer that changes while the screen is open can't be checked until it's been read" {
  play(() => {
    office = open_office()
    (ann, ann_id) = landlord(office, "ann")
    give(ann, office.rent, "80")
    tab = office.pat.open_tab("/clients/{ann_id}")
    give(ann, office.rent, "8000")
    expect becomes_true(15s, () => tab.is_visible("$8,000.00"))
    expect tab.texts(css("#q-{office.rent} button")) == ["I've read it"]
    tab.click("I've read it")
    press(tab, office.rent, "Mark checked")
    expect own_item(ann, office.rent).answer.review is :checked
  })
}

test "a check that a change overtakes on its way is refused, and the preparer is told" {
  play(() => {
    office = open_office()
    (ann, ann_id) = landlord(office, "ann")
    give(ann, office.rent, "80")
    tab = office.pat.open_tab("/clients/{ann_id}")
    tab.set_network(:late_request(2s))
    press(tab, office.rent, "Mark checked")
    give(ann, office.rent, "8000")
    expect becomes_true(15s, () => tab.has_text(css("body"), "The client has changed this answer"))
    expect own_item(ann, office.rent).answer.review is :waiting
  })
}

test "retired answers are listed apart, and a reopened one says why" {
  play(() => {
    office = open_office()
    (ann, ann_id) = landlord(office, "ann")
    give(ann, office.rent, "80")
    judge(office.pat, ann_id, office.rent, :checked)
    give(ann, office.rental, "No")
    tab = office.pat.open_tab("/clients/{ann_id}")
    expect tab.texts(css(".answer")) == ["No"] and figures(tab) == "0 1 0 1"
    tab.click("Retired (2)")
    expect tab.texts(css(".answer")) == ["Yes", "$80.00"]
    expect tab.is_visible("Reopened by a new answer to “Own a rental?”")
      and not tab.is_visible("Mark checked")
  })
}

test "a client can't open the preparer's screen, even for themselves" {
  play(() => {
    (ann, ann_id) = landlord(open_office(), "ann")
    expect ann.open_tab("/clients/{ann_id}").texts(css("h1"))
      == ["You don't have permission to do that."]
  })
}
