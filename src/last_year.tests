import test_tabs { BrowserTab, css }
import server/scenarios { wait }
import ../share/year { Year }
import ./answers
import ./main { play }
import ./helpers/accounts { invited }
import ./helpers/client_calls { give, own_item }
import ./helpers/pages { figures, press }
import ./helpers/preparer_calls { judge, move_on, rewrite_question, set_paused }
import ./helpers/season { Season, ready_season }

with scenarios

fn earlier_text(tab: BrowserTab, id: Str) -> Text {
  tab.texts(css("#q-{id} .earlier > *")).join(" ")
}

// Returns the questions that have last year's answer beside them, which both sides agree on.
fn Season.with_earlier(self) -> List<Text> {
  earlier = @ann.send(Server.answers.mine()).earlier
  expect @file().earlier == earlier
  earlier.keys()
}

test "both sides see last year's answers, and only a text can be copied" with test_tabs {
  play(() => {
    season = ready_season()
    move_on(season.pat, season.ann_id)
    tab = season.ann.open_tab("/")
    expect earlier_text(tab, "status") == "In 2026: Married"
    expect tab.count(css("[aria-pressed=true], #q-spouse")) == 0
    expect not season.ann.post_call(Server.answers.mine()).contains("Sam Lee")

    press(tab, "status", "Married")
    tab.click("Same as last year")
    expect own_item(season.ann, "spouse").answer.value is some(:text("Sam Lee"))
    expect figures(tab) == "0 2 0 9" and not tab.is_visible("Same as last year")

    for id in ["rental", "charity", "employed"] { press(tab, id, "Yes") }
    expect tab.value(css("#q-rent input")) == "" and not tab.is_visible("Same as last year")
    expect own_item(season.ann, "rent").answer.status() == :unanswered
    for page in [tab, season.pat.open_tab("/clients/{season.ann_id}")] {
      expect earlier_text(page, "rent") == "In 2026: $18,400.00"
      expect earlier_text(page, "charity") == "In 2026: No" and earlier_text(page, "given") == ""
      expect not page.screen().contains("$50")
      expect season.ann.get(page.attribute(css(".earlier .file"), "href") else "").contains("acme")
    }
  })
}

test "Same as last year replaces what was typed, and is saved once though its reply is lost"
    with test_tabs {
  play(() => {
    season = ready_season()
    move_on(season.pat, season.ann_id)
    give(season.ann, "status", "Married")
    (tab, field) = (season.ann.open_tab("/"), css("#q-spouse textarea"))
    tab.type(field, "Sa")
    tab.set_network(:lost_reply(1))
    tab.click("Same as last year")
    wait(45s)
    expect tab.value(field) == "Sam Lee" and own_item(season.ann, "spouse").answer.revision == 1
  })
}

test "a document that was answered in words is shown, but isn't copied" with test_tabs {
  play(() => {
    season = ready_season()
    Season { pat, ann, ann_id } = season
    give(ann, "mortgage", "Yes")
    give(ann, "1098", "It's in the mail.")
    judge(pat, ann_id, "1098", :checked)
    move_on(pat, ann_id)
    give(ann, "mortgage", "Yes")
    tab = ann.open_tab("/")
    tab.click("I can't upload this")
    expect earlier_text(tab, "1098") == "In 2026: It's in the mail."
    expect not tab.is_visible("Same as last year")
  })
}

test "an answer isn't shown if it was unchecked, sent back or paused, or its kind has changed" {
  play(() => {
    season = ready_season()
    Season { pat, ann, ann_id } = season
    judge(pat, ann_id, "moved", :waiting)
    judge(pat, ann_id, "dependents", :sent_back("Sure?"))
    set_paused(season.pat, "freelance", true)
    move_on(pat, ann_id)
    set_paused(season.pat, "freelance", false)
    rewrite_question(pat, "spouse", it => { it.kind = :document })
    rewrite_question(pat, "invested", it => { (it.kind, it.choices) = (:choice, "Yes\nA little") })
    give(ann, "status", "Married")
    expect season.with_earlier()
      == ["status", "employed", "invested", "mortgage", "rental", "charity", "estimated"]
  })
}

test "only the year just before is shown, and a closed year goes on showing what it did" {
  play(() => {
    season = ready_season()
    Season { pat, ann, ann_id } = season
    move_on(pat, ann_id)
    give(ann, "status", "Married")
    give(ann, "moved", "No")
    judge(pat, ann_id, "moved", :checked)
    shown = season.file().earlier
    move_on(pat, ann_id)
    expect season.with_earlier() == ["moved"]
    rewrite_question(pat, "spouse", it => { it.kind = :document })
    expect shown.has("spouse") and ann.send(Server.answers.mine(2027)).earlier == shown
  })
}

test "a client has no earlier answers in their first year" {
  play(() => {
    season = ready_season()
    move_on(season.pat, season.ann_id)
    for year in [Year(2000), Year(2027)] {
      checklist = invited("new-{year}", year: year).0.send(Server.answers.mine())
      expect checklist.years == [year] and checklist.earlier.is_empty()
    }
  })
}
