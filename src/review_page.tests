// A preparer's screen for one client.
import test_tabs { css }
import server/scenarios { becomes_true, wait }
import ./clients
import ./main { play }
import ./helpers/changes { Case, Change }
import ./helpers/client_calls { give, own_item, remove_file, upload }
import ./helpers/office { landlord, open_office }
import ./helpers/pages { badges, buttons, figures, press }
import ./helpers/preparer_calls { judge, set_paused }

with scenarios, test_tabs

test "a preparer reads each answer, checks one and sends one back" {
  play(() => {
    office = open_office()
    (ann, ann_id) = landlord(office, "ann")
    give(ann, office.rent, "18400.5")
    upload(ann, office.lease, "lease.pdf")
    tab = office.pat.open_tab("/clients/{ann_id}")
    expect tab.texts(css(".answer")) == ["Yes", "Yes", "$18,400.50"]
    expect office.pat.get(tab.attribute(css(".file"), "href") else "").contains("%PDF")

    press(tab, office.rental, "Mark checked")
    press(tab, office.rent, "Send back")
    tab.type("Note for the client", " ")
    tab.click("Send note")
    expect tab.is_visible("Write a note of up to 1,000 characters.")
    tab.type("Note for the client", "With the deposit?")
    tab.click("Send note")
    expect badges(tab) == "Checked, To check, Sent back, To check, Not answered"
    expect tab.texts(css("[role=tab]")) == ["All (5)", "To check (2)", "Owed (2)", "Retired (0)"]
    expect tab.texts(css(".owed a")) == ["Rent received?", "Any gifts?"]
    expect figures(tab) == "1 2 1 1" and tab.is_visible("pat wrote “With the deposit?”")

    tab.click("To check (2)")
    expect tab.texts(css(".item h3")) == ["Let it out?", "The lease"]
    tab.click(css(".owed a", text: "Rent received?"))
    press(tab, office.rent, "Take back note")
    press(tab, office.rental, "Uncheck")
    expect figures(tab) == "0 4 0 1"
  })
}

test "an answer that changes while the screen is open can't be checked until it's been read" {
  play(() => {
    office = open_office()
    (ann, ann_id) = landlord(office, "ann")
    give(ann, office.rent, "80")
    tab = office.pat.open_tab("/clients/{ann_id}")
    give(ann, office.rent, "8000")
    expect becomes_true(15s, () => tab.is_visible("$8,000.00"))
    expect tab.texts(css("#q-{office.rent} button")) == ["I've read it"]
    tab.click("I've read it")
    press(tab, office.rent, "Mark checked")
    expect own_item(ann, office.rent).answer.review is :checked
  })
}

test "a check that a change overtakes on its way is refused, and the preparer is told" {
  play(() => {
    office = open_office()
    (ann, ann_id) = landlord(office, "ann")
    give(ann, office.rent, "80")
    tab = office.pat.open_tab("/clients/{ann_id}")
    tab.set_network(:late_request(2s))
    press(tab, office.rent, "Mark checked")
    give(ann, office.rent, "8000")
    expect becomes_true(15s, () => tab.has_text(css("body"), "The client has changed this answer"))
    expect own_item(ann, office.rent).answer.review is :waiting
  })
}

test "retired answers are listed apart, and a reopened one says why" {
  play(() => {
    office = open_office()
    (ann, ann_id) = landlord(office, "ann")
    give(ann, office.rent, "80")
    judge(office.pat, ann_id, office.rent, :checked)
    give(ann, office.rental, "No")
    tab = office.pat.open_tab("/clients/{ann_id}")
    expect tab.texts(css(".answer")) == ["No"] and figures(tab) == "0 1 0 1"
    tab.click("Retired (2)")
    expect tab.texts(css(".answer")) == ["Yes", "$80.00"]
    expect tab.is_visible("Reopened by a new answer to “Own a rental?”")
      and not tab.is_visible("Mark checked")
  })
}

test "a history names each file that came or went, and that counts as hearing from the client" {
  play(() => {
    office = open_office()
    (ann, ann_id) = landlord(office, "ann")
    last_heard = office.pat.send(Server.clients.list())[0].last_heard
    for name in ["one.pdf", "two.pdf"] { upload(ann, office.lease, name) }
    expect office.pat.send(Server.clients.list())[0].last_heard != last_heard

    remove_file(ann, office.lease, "one.pdf")
    tab = office.pat.open_tab("/clients/{ann_id}")
    tab.click(css("#q-{office.lease} summary"))
    expect tab.texts(css("#q-{office.lease} .happening"))
      == ["Removed one.pdf", "Added two.pdf", "Added one.pdf"]
  })
}

test "a client can't open the preparer's screen, even for themselves" {
  play(() => {
    (ann, ann_id) = landlord(open_office(), "ann")
    expect ann.open_tab("/clients/{ann_id}").texts(css("h1"))
      == ["You don't have permission to do that."]
  })
}

// ## Each way that an answer can change under a preparer's eyes

fn Case.is_checked(self) -> Bool { own_item(@ann, @id).answer.review is :checked }

test "each kind of change has to be read before a check, whichever tabs the preparer goes through" {
  set_time_limit(2m)
  (change, first_tab) = (each(Change.all), each("everything", "to_check", "owed"))
  play(() => {
    case = Case(change)
    tab = case.office.pat.open_tab("/clients/{case.ann_id}?show={first_tab}")
    case.make_change()
    wait(15s)
    expect buttons(tab, case.id) == if first_tab == "owed" { "" } else { "I've read it" }
    for label in ["All (5)", "To check (4)"] {
      tab.click("Retired (0)")
      tab.click(label)
      expect buttons(tab, case.id) == "I've read it"
    }

    press(tab, case.id, "I've read it")
    tab.click("All (5)")
    press(tab, case.id, "Mark checked")
    expect case.is_checked()
  })
}

test "each kind of change stops a check that it overtakes" {
  change = each(Change.all)
  play(() => {
    case = Case(change)
    tab = case.office.pat.open_tab("/clients/{case.ann_id}")
    tab.set_network(:late_request(2s))
    press(tab, case.id, "Mark checked")
    case.make_change()
    expect becomes_true(15s, () => tab.has_text(css("body"), "The client has changed this answer"))
    expect not case.is_checked()
  })
}

test "reading one answer doesn't count for another, or for its next change" {
  play(() => {
    case = Case(:above)
    Case { office, ann, ann_id, .. } = case
    tab = office.pat.open_tab("/clients/{ann_id}")
    case.make_change()
    expect becomes_true(15s, () => tab.count(css(".changed")) == 4)
    press(tab, office.rent, "I've read it")
    expect buttons(tab, office.rent) == "Send back, Mark checked"
      and tab.count(css(".changed")) == 3

    give(ann, office.rent, "8000")
    expect becomes_true(15s, () => tab.is_visible("$8,000.00"))
    expect buttons(tab, office.rent) == "I've read it"
  })
}

test "an answer that was blank or retired when the screen loaded has to be read too" {
  play(() => {
    Case { office, ann, ann_id, .. } = Case(:above)
    give(ann, office.let_out, "No")
    tab = office.pat.open_tab("/clients/{ann_id}")
    for id in [office.let_out, office.gifts] { give(ann, id, "Yes") }
    expect becomes_true(15s, () => tab.is_visible("To check (5)"))
    for id in [office.rent, office.gifts] { expect buttons(tab, id) == "I've read it" }
    expect buttons(tab, office.rental) == "Send back, Mark checked"
  })
}

type Retiring = paused | paused_above | other_ticks

fn Case.set_retired(self, how: Retiring, is_retired: Bool) {
  if how is :other_ticks {
    @office.rewrite(@id, it => {
      it.opens_on = if is_retired { ["No"] } else { ["Yes"] }
    })
  } else {
    set_paused(@office.pat, if how is :paused { @id } else { @office.rental }, is_retired)
  }
}

test "an answer that the office retires and brings back needs reading exactly if its client changed it" {
  set_time_limit(2m)
  (how, is_opened_first) = (each(Retiring.all), each(false, true))
  change = each(none, some(Change.changed_back), some(Change.new_file))
  play(() => {
    case = Case(change else :amount)
    if not is_opened_first { case.set_retired(how, true) }
    tab = case.office.pat.open_tab("/clients/{case.ann_id}")
    if is_opened_first { case.set_retired(how, true) }
    wait(5s)
    case.set_retired(how, false)
    if change is not none { case.make_change() }
    wait(5s)
    expect tab.is_visible("To check (4)")
    expect tab.count(css(".changed")) == if change is none { 0 } else { 1 }
    expect buttons(tab, case.id)
      == if change is none { "Send back, Mark checked" } else { "I've read it" }
  })
}

test "a note that was begun before a change can't be sent until that's been read" {
  play(() => {
    case = Case(:changed_back)
    tab = case.office.pat.open_tab("/clients/{case.ann_id}")
    press(tab, case.id, "Send back")
    tab.type("Note for the client", "Only 80?")
    case.make_change()
    expect becomes_true(15s, () => buttons(tab, case.id) == "I've read it")
  })
}
