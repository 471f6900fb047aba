// A client's screen.
import test_tabs { css, open_tab }
import server/scenarios { wait }
import ./main { play }
import ./helpers/accounts { new_client, sign_in_by_form }
import ./helpers/client_calls { give, own_item }
import ./helpers/office { landlord, open_office }
import ./helpers/pages { badges, figures, press }
import ./helpers/preparer_calls { event_count, judge }
import ./helpers/season { ready_season }

with scenarios, test_tabs

test "a client who comes before any questions isn't told that they're done" {
  play(() => {
    (_, tab) = (new_client("ann"), open_tab("/"))
    sign_in_by_form(tab, "ann", "a-password")
    expect tab.texts(css("h1")) == ["Nothing to answer yet"]
  })
}

test "answers open follow-ups and retire them, and what's owed follows" {
  play(() => {
    (office, tab) = (open_office(), new_client("ann").open_tab("/"))
    expect tab.texts(css(".item h3")) == ["Own a rental?", "Any gifts?"]
    press(tab, office.rental, "Yes")
    press(tab, office.let_out, "Yes")
    expect tab.is_visible("We still need 3 answers from you") and figures(tab) == "0 2 0 3"
    expect tab.texts(css(".owed a")) == ["Rent received?", "The lease", "Any gifts?"]

    press(tab, office.rental, "No")
    press(tab, office.gifts, "Yes")
    expect tab.texts(css("[aria-pressed=true]")) == ["No", "Yes"]
    expect tab.is_visible("That's everything for now") and figures(tab) == "0 2 0 0"
    expect tab.has_text(css("aside"), "We've kept 1 answer that no longer applies")
  })
}

test "a mistyped amount is explained, and a good one is saved once though its reply is lost" {
  play(() => {
    office = open_office()
    (ann, _) = landlord(office, "ann")
    (tab, field) = (ann.open_tab("/"), css("#q-{office.rent} input"))
    tab.type(field, "12,50")
    press(tab, office.rent, "Save")
    expect tab.is_visible("Enter dollars and cents, such as 1,250.00.")
    tab.type(field, "18400")
    tab.set_network(:lost_reply(1))
    press(tab, office.rent, "Save")
    wait(45s)
    expect tab.value(field) == "18,400.00" and event_count(office.pat, "ann", office.rent) == 1
  })
}

test "a client is asked before a change clears checks, and it clears only those" {
  play(() => {
    office = open_office()
    (ann, ann_id) = landlord(office, "ann")
    give(ann, office.let_out, "No")
    give(ann, office.gifts, "No")
    for id in [office.rental, office.let_out, office.gifts] {
      judge(office.pat, ann_id, id, :checked)
    }

    tab = ann.open_tab("/")
    expect tab.is_visible("You're all set") and tab.is_visible("3 of 3 checked")
    press(tab, office.rental, "No")
    expect tab.has_text(css("dialog"), "check on 2 answers")
    tab.click("Cancel")
    expect badges(tab) == "Checked, Checked, Checked"

    press(tab, office.rental, "No")
    tab.click("Change it")
    press(tab, office.rental, "Yes")
    expect badges(tab) == "Received, Received, Checked" and tab.is_visible("1 of 3 checked")
  })
}

test "the warning before a change doesn't count a retired answer" {
  play(() => {
    office = open_office()
    (ann, ann_id) = landlord(office, "ann")
    for id in [office.rental, office.let_out] { judge(office.pat, ann_id, id, :checked) }
    office.rewrite(office.let_out, it => { it.opens_on = ["No"] })
    tab = ann.open_tab("/")
    expect tab.is_visible("1 of 2 checked")
    press(tab, office.rental, "No")
    expect tab.has_text(css("dialog"), "check on 1 answer.")
    tab.click("Change it")
    expect badges(tab) == "Received, Received, Needed, Needed, Needed"
  })
}

test "a client reads a note, and replies" {
  play(() => {
    office = open_office()
    (ann, ann_id) = landlord(office, "ann")
    give(ann, office.gifts, "No")
    judge(office.pat, ann_id, office.gifts, :sent_back("Not even clothes?"))
    tab = ann.open_tab("/")
    expect tab.is_visible("Your preparer: Not even clothes?") and figures(tab) == "0 2 1 2"
    expect tab.texts(css(".owed a")) == ["Any gifts?", "Rent received?", "The lease"]
    expect tab.is_visible("We still need 3 answers from you")
    for (part, share) in [("checked", 0), ("to-check", 2), ("sent-back", 1), ("unanswered", 2)] {
      style = tab.attribute(css(".bar .fill-{part}"), "style") else ""
      expect style.contains("flex-grow: {share}")
    }

    tab.click(css(".owed a", text: "Any gifts?"))
    expect tab.is_focused(css("#q-{office.gifts}"))
    tab.type("Your reply", "None at all.")
    tab.click("Reply")
    expect figures(tab) == "0 3 0 2"
  })
}

test "a client's legend has the words of their badges" {
  play(() => {
    office = open_office()
    (ann, ann_id) = landlord(office, "ann")
    give(ann, office.rent, "80")
    judge(office.pat, ann_id, office.rental, :checked)
    judge(office.pat, ann_id, office.rent, :sent_back("Only 80?"))
    tab = ann.open_tab("/")
    expect badges(tab) == "Checked, Received, Sent back, Needed, Needed"
    expect tab.texts(css(".legend dt")) == ["Checked", "Received", "Sent back", "Needed"]
    expect office.pat.open_tab("/clients/{ann_id}").texts(css(".legend dt"))
      == ["Checked", "To be checked", "Sent back", "Not answered"]
  })
}

test "a client explains a missing file, then adds it, then removes it" {
  play(() => {
    office = open_office()
    tab = landlord(office, "ann").0.open_tab("/")
    tab.click("I can't upload this")
    tab.type(css("#q-{office.lease} textarea"), "I'll bring it in.")
    press(tab, office.lease, "Save")
    expect figures(tab) == "0 3 0 2"
    tab.add_file("lease.pdf", "application/pdf", "%PDF-1.7")
    tab.type(css("input[type=file]"), "lease.pdf")
    expect tab.has_text(css(".file"), "lease.pdf")
    tab.click("Remove lease.pdf")
    tab.click("Remove")
    expect figures(tab) == "0 2 0 3"
  })
}

test "a retired file isn't on its client's page, and still opens at its address" {
  play(() => {
    (season, bo) = (ready_season(has_retired_gift: false), new_client("bo"))
    (tab, path) = (season.ann.open_tab("/"), season.w2_path())
    press(tab, "employed", "No")
    tab.click("Change it")
    expect tab.has_text(css("aside"), "We've kept 1 answer that no longer applies")
    expect not tab.screen().contains("acme.pdf")
    for reader in [season.ann, season.pat] { expect reader.get(path).contains("%PDF-1.7 acme.pdf") }
    expect bo.get(path).status() == 404
  })
}

test "a stray tap can be taken back before it has been saved" {
  play(() => {
    (office, ann) = (open_office(), new_client("ann"))
    give(ann, office.gifts, "Yes")
    tab = ann.open_tab("/")
    tab.set_network(:late_request(2s))
    for option in ["No", "Yes"] { press(tab, office.gifts, option) }
    wait(20s)
    expect own_item(ann, office.gifts).answer.value is some(:option("Yes"))
  })
}

test "the last choice that's tapped is the answer, however slow the connection" {
  set_time_limit(2m)
  (saved, gap) = (each("", "Yes"), each(0s, 1.5s))
  taps = [each("Yes", "No"), each("Yes", "No"), each("Yes", "No")]
  play(() => {
    (office, ann) = (open_office(), new_client("ann"))
    if saved != "" { give(ann, office.gifts, saved) }
    tab = ann.open_tab("/")
    for option in taps {
      // Tapping the same choice again sends nothing.
      tab.set_network(:late_request(2s), optional: true)
      press(tab, office.gifts, option)
      wait(gap)
    }

    wait(20s)
    expect own_item(ann, office.gifts).answer.value is some(:option(kept)) and kept == taps[2]
    expect tab.texts(css("[aria-pressed=true]")) == [taps[2]]
  })
}

test "a choice that isn't saved doesn't stay picked, and the client is told" {
  play(() => {
    (office, tab) = (open_office(), new_client("ann").open_tab("/"))
    tab.set_network(:late_request(2s))
    press(tab, office.gifts, "Yes")
    expect tab.texts(css("[aria-pressed=true]")) == ["Yes"] and badges(tab) == "Needed, Needed"
    office.rewrite(office.gifts, it => { it.prompt = "Any tips?" })
    wait(5s)
    expect tab.count(css("[aria-pressed=true]")) == 0
    expect tab.has_text(css("body"), "Your preparer has just changed that question.")
  })
}
