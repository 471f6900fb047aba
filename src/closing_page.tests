// What stops a closing, on a preparer's screen that has been open while things changed.
import test_tabs { BrowserTab, css }
import server/scenarios { becomes_true, wait }
import ./answers { give }
import ./checklist_page { press }
import ./main { play }
import ./people { invited }
import ./reviews { judge }
import ./tax_years { Season, ready_season }

with scenarios, test_tabs

const rent_prompt = "How much rent did you receive?"

fn Season.review_tab(self) -> BrowserTab { @pat.open_tab("/clients/{@ann_id}") }

// Returns the refusal, or "" if there's none.
fn try_closing(tab: BrowserTab, year: Int = 2026) -> Text {
  tab.click("Close {year}")
  tab.click("Close the year")
  tab.texts(css("#notices [role=alert]")).join(" ")
}

fn stage(tab: BrowserTab) -> Text { tab.texts(css(".stage")).join(" ") }

test "a change on another tab stops a closing once, however long ago it came" {
  set_time_limit(2m)
  (delay, is_checked_by_quinn) = (each(0s, 9m, 11m), each(true, false))
  play(() => {
    (season, (quinn, _)) = (ready_season(), invited("quinn", :preparer))
    judge(season.pat, season.ann_id, "charity", :waiting)
    tab = season.review_tab()
    tab.click("To check (1)")
    give(season.ann, "rent", "1840")
    if is_checked_by_quinn { judge(quinn, season.ann_id, "rent", :checked) }
    wait(delay)
    press(tab, "charity", "Mark checked")
    refusal = try_closing(tab)
    expect season.file().client.closed is none
    expect refusal.contains(rent_prompt) and not refusal.contains("charity")

    expect try_closing(tab) == ""
    expect stage(tab) == if is_checked_by_quinn { "Closed" } else { "Closed unfinished" }
    expect tab.texts(css("#q-rent .answer")) == ["$1,840.00"]
  })
}

test "a change that the preparer has read and decided on doesn't stop a closing" {
  delay = each(0s, 1h)
  play(() => {
    season = ready_season()
    tab = season.review_tab()
    give(season.ann, "rent", "1840")
    expect becomes_true(15s, () => tab.is_visible("$1,840.00"))
    for label in ["I've read it", "Mark checked"] { press(tab, "rent", label) }
    for label in ["Uncheck", "Mark checked"] { press(tab, "charity", label) }
    wait(delay)
    expect try_closing(tab) == "" and stage(tab) == "Closed"
  })
}
