// The screens for closing a year and starting the next.
import test_tabs { css }
import server/scenarios { becomes_true, wait }
import ./main { play }
import ./helpers/accounts { invited }
import ./helpers/client_calls { give, own_item, send_reply }
import ./helpers/pages { badges, figures, press, row_text }
import ./helpers/preparer_calls { close_year, judge, move_on }
import ./helpers/season { Season, early_season, late_season, ready_season }

with scenarios, test_tabs

test "a preparer closes a year after confirming, and both sides can then only read it" {
  play(() => {
    season = ready_season()
    _ = invited("zoe")
    (tab, anns) = (season.review_tab(), season.ann.open_tab("/"))
    tab.click("Close 2026")
    expect tab.has_text(css("dialog"), "Every answer is checked.")
    tab.click("Cancel")
    expect season.file().client.closed is none
    tab.click("Close 2026")
    tab.click("Close the year")
    expect tab.texts(css(".stage")) == ["Closed"] and tab.is_visible("14 of 14 checked")
    expect tab.has_text(css(".closed-notice"), "Closed by pat on Mar 1, 2027")
    expect tab.count(css(".item button")) == 0 and row_text(tab, "w2").contains("acme.pdf")
    tab.click("Retired (1)")
    expect tab.texts(css(".answer")) == ["$50.00"]

    expect becomes_true(15s, () => anns.is_visible("This year is closed"))
    expect anns.count(css(".item button, .item input, .item textarea")) == 0
    expect row_text(anns, "rent").contains("$18,400.00") and not anns.screen().contains("$50")
    expect anns.is_visible("We've kept 1 answer that no longer applies.")
    expect season.ann.get(anns.attribute(css(".file"), "href") else "").contains("acme.pdf")

    tab.visit("/clients")
    expect tab.texts(css(".client strong")) == ["zoe", "ann"]
    expect tab.texts(css(".stage")) == ["Not started", "Closed"]
    expect tab.texts(css(".stats dd")) == ["0", "0", "0", "1", "1"]
  })
}

test "a year that's closed unfinished keeps its notes, and nothing in it is owed" {
  play(() => {
    season = ready_season()
    Season { pat, ann, ann_id } = season
    give(ann, "moved", "Yes")
    judge(pat, ann_id, "rent", :sent_back("With the deposit?"))
    judge(pat, ann_id, "spouse", :sent_back("Not Samuel?"))
    send_reply(ann, "spouse", "Just Sam.")
    tab = pat.open_tab("/clients/{ann_id}?show=owed")
    tab.click("Close 2026")
    expect tab.has_text(css("dialog"), "3 are owed and 2 are unchecked")
    tab.click("Close the year")
    expect tab.texts(css("[role=tab]")) == ["All (16)", "Retired (1)"]
      and figures(tab) == "11 2 1 2"
    expect tab.count(css(".item")) == 16 and not tab.is_visible("Email a reminder")

    anns = ann.open_tab("/")
    expect anns.is_visible("Your preparer: With the deposit?")
    expect anns.is_visible("You replied: Just Sam.")
    expect anns.count(css(".owed")) == 0 and not badges(anns).contains("Needed")

    tab.visit("/clients")
    expect tab.texts(css("tbody tr > *"))[1..6]
      == ["2026", "Closed unfinished", "11 of 16", "0", "0"]
    expect tab.texts(css(".stats dd")) == ["0", "0", "0", "0", "1"]
  })
}

test "a preparer reopens a year, and both sides can work on it again" {
  play(() => {
    season = ready_season()
    close_year(season.pat, season.ann_id)
    (tab, anns) = (season.review_tab(), season.ann.open_tab("/"))
    tab.click("Reopen 2026")
    expect tab.texts(css(".stage")) == ["Ready to start"]
    press(tab, "rent", "Uncheck")
    expect becomes_true(15s, () => anns.is_visible("13 of 14 checked"))
    expect anns.value(css("#q-rent input")) == "18,400.00"
  })
}

test "a preparer starts the next year after confirming, and both sides can read the past one" {
  play(() => {
    season = ready_season()
    close_year(season.pat, season.ann_id)
    tab = season.review_tab()
    tab.click("Start 2027")
    expect tab.has_text(css("dialog"), "This can't be undone.")
    tab.click("Cancel")
    expect season.file().client.year == 2026
    tab.click("Start 2027")
    tab.click("Start the year")
    expect tab.texts(css(".stage")) == ["Not started"]

    for (reader, page) in [(season.pat, tab), (season.ann, season.ann.open_tab("/"))] {
      expect page.is_visible("Tax year 2027") and page.is_visible("0 of 10 checked")
      page.click("2026")
      expect page.is_visible("Tax year 2026") and page.is_visible("14 of 14 checked")
      expect page.count(css("main button:not([role=tab])")) == 0
      expect reader.get(page.attribute(css(".file"), "href") else "").contains("acme.pdf")
      page.click("2027")
      expect page.is_visible("Tax year 2027")
    }
  })
}

fn Season.marry_again_in_2027(self) {
  move_on(@pat, @ann_id)
  give(@ann, "status", "Married")
}

test "a preparer who read last year's answer has to read this year's, and their note isn't kept" {
  play(() => {
    season = early_season()
    tab = season.review_tab()
    press(tab, "status", "Send back")
    tab.type("Note for the client", "All of 2026?")
    tab.set_network(:offline)
    season.marry_again_in_2027()
    tab.set_network(:ok)
    expect becomes_true(60s, () => tab.is_visible("Tax year 2027"))
    expect tab.texts(css("#q-status button")) == ["I've read it"]
    tab.click("I've read it")
    press(tab, "status", "Mark checked")
    expect own_item(season.ann, "status").answer.review is :checked
  })
}

test "what a client typed for one year isn't in next year's field" {
  comes_back_by_reload = each(false, true)
  play(() => {
    season = early_season()
    (tab, field) = (season.ann.open_tab("/"), css("#q-spouse textarea"))
    tab.type(field, "Sam Lee")
    tab.set_network(:offline)
    season.marry_again_in_2027()
    tab.set_network(:ok)
    if comes_back_by_reload { tab.reload() }
    expect becomes_true(60s, () => tab.is_visible("Tax year 2027"))
    expect tab.value(field) == ""
  })
}

test "a tap that arrives after the next year has started isn't saved to it" {
  play(() => {
    season = early_season()
    tab = season.ann.open_tab("/")
    tab.set_network(:late_request(2s))
    press(tab, "moved", "Yes")
    move_on(season.pat, season.ann_id)
    wait(15s)
    expect tab.has_text(css("body"), "The tax year 2026 is closed, so nothing was saved.")
    expect tab.is_visible("Tax year 2027") and figures(tab) == "0 0 0 10"
  })
}

test "a preparer starts a year for everyone from the list, once they're told how many that is" {
  play(() => {
    tab = late_season().pat.open_tab("/clients")
    expect tab.texts(css(".stage")) == ["Answers to check", "Closed", "Closed unfinished"]
    expect tab.texts(css(".stats dd")) == ["0", "1", "0", "0", "2"]
    tab.click("Start a year")
    tab.click("Continue")
    expect tab.is_visible("No client is waiting for 2026 with 2025 closed.")
    tab.type("Tax year to start", "2027")
    tab.click("Continue")
    expect tab.is_visible("Start 2027 for 2 clients?")
    expect tab.has_text(css("dialog.confirm"), "This can't be undone.")
    tab.click(css("dialog.confirm button", text: "Cancel"))
    expect tab.texts(css("tbody tr > :nth-child(2)")) == ["2026", "2026", "2026"]

    tab.click("Continue")
    tab.click("Start the year")
    expect tab.count(css("dialog")) == 0 and tab.texts(css(".client strong")) == ["cy", "ann", "bo"]
    expect tab.texts(css("tbody tr > :nth-child(2)")) == ["2026", "2027", "2027"]
    expect tab.texts(css(".stage")) == ["Answers to check", "Not started", "Not started"]
    expect tab.texts(css(".progress-cell > span")) == ["0 of 10", "0 of 10", "0 of 10"]
  })
}
