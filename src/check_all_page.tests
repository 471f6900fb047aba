// "Mark all checked", on a preparer's screen for one client.
import test_tabs { BrowserTab, css }
import server/scenarios { becomes_true, wait }
import ../share/progress { Progress }
import ./answers
import ./main { play }
import ./question_details { Details }
import ./questions
import ./helpers/accounts { invited, new_preparer, signed_in }
import ./helpers/client_calls { answering, give, own_item, send_reply }
import ./helpers/pages { figures, press }
import ./helpers/preparer_calls { close_year, judge, move_on, set_paused }
import ./helpers/season { ready_season, unchecked_season }

with scenarios, test_tabs

const button = "Mark all checked"

// `count` is what the confirmation has to say, and then the page.
fn check_all(tab: BrowserTab, count: Str) {
  tab.click(button)
  tab.click("Check {count}")
  expect tab.is_visible("You've checked {count}.")
}

test "a preparer checks all 14 answers from the All or To check tab, once they've confirmed" {
  label = each("All (14)", "To check (14)")
  play(() => {
    season = unchecked_season()
    tab = season.review_tab()
    for other in ["Owed (0)", "Retired (0)"] {
      tab.click(other)
      expect not tab.is_visible(button)
    }

    tab.click(label)
    tab.click(button)
    expect tab.is_visible("Check 14 answers from ann for 2026?")
    tab.click("Cancel")
    expect season.file().client.progress == Progress { to_check: 14 }

    check_all(tab, "14 answers")
    expect not tab.is_visible(button) and tab.is_visible("14 of 14 checked")
    tab.visit("/clients")
    expect tab.texts(css(".stage")) == ["Ready to start"]
    expect season.ann.open_tab("/").is_visible("You're all set")
  })
}

test "a colleague's check and a note stay as they are, and aren't counted" {
  play(() => {
    season = unchecked_season()
    judge(new_preparer("quinn"), season.ann_id, "status", :checked)
    (quinns, tab) = (season.saved_answer("status"), season.review_tab())
    press(tab, "rent", "Send back")
    tab.type("Note for the client", "With the deposit?")
    tab.click("Send note")
    check_all(tab, "12 answers")
    expect tab.is_visible("13 of 14 checked") and tab.texts(css(".stage")) == ["Waiting on client"]
    expect tab.texts(css(".owed a")) == ["How much rent did you receive?"]
    expect own_item(season.ann, "rent").answer.review == :sent_back("With the deposit?")
    expect season.saved_answer("status") == quinns and tab.is_visible("Checked by quinn")
    expect tab.count(css(".happening", text: "Checked by pat")) == 12
  })
}

test "an answer with a reply is checked like any other, and the client no longer sees the note" {
  play(() => {
    season = unchecked_season()
    judge(new_preparer("quinn"), season.ann_id, "rent", :sent_back("With the deposit?"))
    send_reply(season.ann, "rent", "Yes, it's included")
    anns = season.ann.open_tab("/")
    expect anns.screen().contains("With the deposit?") and anns.screen().contains("it's included")
    check_all(season.review_tab(), "14 answers")
    expect becomes_true(15s, () => anns.is_visible("14 of 14 checked"))
    expect not anns.screen().contains("deposit") and not anns.screen().contains("it's included")
  })
}

test "blanks stay owed, others' answers aren't touched, and there's no button with none to check" {
  play(() => {
    (season, (bo, bo_id), (_, cy_id)) = (unchecked_season(), invited("bo"), invited("cy"))
    give(bo, "status", "Single")
    give(bo, "moved", "No")
    (anns, tab) = (season.file(), season.pat.open_tab("/clients/{bo_id}"))
    check_all(tab, "2 answers")
    expect tab.is_visible("2 of 10 checked") and tab.is_visible("Owed (8)")
    expect season.file() == anns

    tab.visit("/clients/{cy_id}")
    expect tab.is_visible("0 of 10 checked") and not tab.is_visible(button)
    close_year(season.pat, season.ann_id)
    tab.visit("/clients/{season.ann_id}")
    expect tab.is_visible("0 of 14 checked") and not tab.is_visible(button)
  })
}

test "each check can be taken back alone, and counts for closing and for next year" {
  play(() => {
    season = unchecked_season()
    tab = season.review_tab()
    check_all(tab, "14 answers")
    press(tab, "spouse", "Uncheck")
    expect tab.is_visible("13 of 14 checked")
    check_all(tab, "1 answer")

    tab.click("Close 2026")
    tab.click("Close the year")
    expect tab.texts(css(".stage")) == ["Closed"]
    tab.click("Start 2027")
    tab.click("Start the year")
    expect season.ann.open_tab("/").texts(css("#q-status .earlier .answer")) == ["Married"]
  })
}

test "a press whose reply is lost checks each answer once, and still says how many" {
  play(() => {
    season = unchecked_season()
    tab = season.review_tab()
    tab.click(button)
    tab.set_network(:lost_reply(1))
    tab.click("Check 14 answers")
    expect becomes_true(30s, () => tab.is_visible("You've checked 14 answers."))
    expect season.checkers() == List.filled(14, Text("pat"))
  })
}

test "an answer that changed after the page was opened is left out until it's been read" {
  play(() => {
    season = unchecked_season()
    tab = season.review_tab()
    give(season.ann, "rent", "1840")
    expect becomes_true(15s, () => tab.is_visible("$1,840.00"))
    tab.click(button)
    expect tab.has_text(css("dialog"), "1 answer has changed since you opened the page")
    tab.click("Check 13 answers")
    expect figures(tab) == "13 1 0 0"

    tab.click(button)
    expect tab.count(css("dialog")) == 0 and tab.has_text(css("body"), "Nothing was checked.")
    expect season.saved_answer("rent").review is :waiting
    press(tab, "rent", "I've read it")
    check_all(tab, "1 answer")
    expect figures(tab) == "14 0 0 0"
  })
}

test "an answer that's resumed after the page was opened needs reading only if it has changed" {
  is_changed_back = each(false, true)
  play(() => {
    (season, quinn) = (ready_season(), new_preparer("quinn"))
    judge(season.pat, season.ann_id, "moved", :waiting)
    set_paused(season.pat, "moved", true)
    tab = season.review_tab()
    set_paused(quinn, "moved", false)
    if is_changed_back {
      for entry in ["Yes", "No"] { give(season.ann, "moved", entry) }
    }

    wait(15s)
    if is_changed_back {
      expect tab.texts(css("#q-moved button")) == ["I've read it"]
      press(tab, "moved", "I've read it")
    }

    expect tab.texts(css("#q-moved button")) == ["Send back", "Mark checked"]
    check_all(tab, "1 answer")
  })
}

test "a change while the confirmation is open or on its way stops every check" {
  is_on_its_way = each(false, true)
  play(() => {
    season = unchecked_season()
    tab = season.review_tab()
    tab.click(button)
    if is_on_its_way {
      tab.set_network(:late_request(2s))
      tab.click("Check 14 answers")
    }

    give(season.ann, "rent", "1840")
    wait(15s)
    if not is_on_its_way { tab.click("Check 14 answers") }
    expect tab.has_text(css("body"), "The client has changed an answer since you saw it")
    expect season.file().client.progress == Progress { to_check: 14 }
  })
}

test "what a colleague does while the confirmation is open stands, and the page says so" {
  play(() => {
    (season, quinn) = (unchecked_season(), new_preparer("quinn"))
    judge(quinn, season.ann_id, "moved", :checked)
    tab = season.review_tab()
    tab.click(button)
    judge(quinn, season.ann_id, "moved", :waiting)
    judge(quinn, season.ann_id, "status", :checked)
    judge(quinn, season.ann_id, "rent", :sent_back("With the deposit?"))
    wait(15s)
    tab.click("Check 13 answers")
    expect tab.is_visible("You've checked 11 answers. Someone had already dealt with 2.")
    expect figures(tab) == "12 1 1 0"
  })
}

test "a confirmation that outlasts its year checks nothing in the next" {
  play(() => {
    season = unchecked_season()
    tab = season.review_tab()
    tab.click(button)
    move_on(season.pat, season.ann_id)
    give(season.ann, "status", "Married")
    wait(15s)
    tab.click("Check 14 answers")
    expect tab.has_text(css("body"), "The tax year 2026 is closed, so nothing was saved.")

    tab.click(button)
    expect tab.count(css("dialog")) == 0 and tab.has_text(css("body"), "Nothing was checked.")
    expect season.file().client.progress == Progress { unanswered: 10, to_check: 1 }
  })
}

test "one press checks 300 answers" {
  set_time_limit(3m)
  play(() => {
    (admin, (ann, ann_id)) = (signed_in("admin"), invited("ann"))
    for _ in 0..300 {
      _ = admin.send(Server.questions.add(Details { prompt: "Any tips?" }))
    }

    for item in ann.send(Server.answers.mine()).items { _ = ann.send(answering(item, "No")) }
    tab = admin.open_tab("/clients/{ann_id}")
    check_all(tab, "300 answers")
    expect tab.is_visible("300 of 300 checked")
  })
}
