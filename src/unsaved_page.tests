// What a client's screen says while a field holds typing that isn't saved.
import test_tabs { BrowserTab, css }
import server/scenarios
import ../share/entry { entry_for }
import ./answers { own_item }
import ./checklist_page { figures, press }
import ./main { play }
import ./reviews { judge }
import ./tax_years { ready_season }

with scenarios, test_tabs

fn badge(tab: BrowserTab, id: Str) -> Text { tab.texts(css("#q-{id} .badge")).join(" ") }

test "a reply isn't sent over a correction that isn't saved" {
  play(() => {
    season = ready_season()
    judge(season.pat, season.ann_id, "rent", :sent_back("With the deposit?"))
    (tab, field) = (season.ann.open_tab("/"), css("#q-rent .input input"))
    tab.type(field, "19000")
    tab.type("Your reply", "Corrected above")
    tab.click("Reply")
    expect own_item(season.ann, "rent").answer.status() == :sent_back
    expect tab.has_text(css("#q-rent .note"), "Save or undo your change")
    expect tab.value(field) == "19000" and tab.value("Your reply") == "Corrected above"
    expect badge(tab, "rent") == "Not saved"
    expect tab.texts(css(".owed a")) == ["How much rent did you receive?"]

    press(tab, "rent", "Save")
    expect entry_for(own_item(season.ann, "rent").answer.value) == "19,000.00"
    expect badge(tab, "rent") == "Received" and figures(tab) == "13 1 0 0"
    expect tab.is_visible("That's everything for now")
  })
}

test "typing over a checked answer isn't shown as checked, until it's put back" {
  play(() => {
    (tab, field) = (ready_season().ann.open_tab("/"), css("#q-rent input"))
    tab.type(field, "19000")
    expect badge(tab, "rent") == "Not saved" and badge(tab, "spouse") == "Checked"
    expect not tab.is_visible("You're all set") and tab.is_visible("14 of 14 checked")
    tab.type(field, "18,400.00")
    expect badge(tab, "rent") == "Checked" and tab.is_visible("You're all set")
  })
}
