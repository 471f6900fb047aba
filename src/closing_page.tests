// What stops a closing, on a preparer's screen that has been open while things changed.
import test_tabs { BrowserTab, css }
import server/scenarios { TestClient, becomes_true, wait }
import ../share/answer { Review }
import ../share/entry { Entry }
import ./main { play }
import ./questions
import ./helpers/accounts { new_preparer }
import ./helpers/client_calls { give, send_reply }
import ./helpers/pages { buttons, figures, press, row_text }
import ./helpers/preparer_calls {
  close_year, judge, reopening, seen_question, set_paused, starting_next,
}
import ./helpers/season { Season, ready_season }

with scenarios, test_tabs

// Returns the refusal, or "" if there's none.
fn try_closing(tab: BrowserTab, year: Int = 2026) -> Text {
  tab.click("Close {year}")
  tab.click("Close the year")
  tab.texts(css("#notices [role=alert]")).join(" ")
}

fn stage(tab: BrowserTab) -> Text { tab.texts(css(".stage")).join(" ") }

test "a change that comes while the screen or the question is open stops a closing" {
  is_asking = each(false, true)
  play(() => {
    season = ready_season()
    tab = season.review_tab()
    if is_asking { tab.click("Close 2026") }
    give(season.ann, "rent", "1840")
    wait(15s)
    if not is_asking { tab.click("Close 2026") }
    tab.click("Close the year")
    expect season.file().client.closed is none and tab.has_text(css("#notices"), "changed")

    tab.click("Close 2026")
    expect tab.has_text(css("dialog"), "none is owed and 1 is unchecked")
    tab.click("Close the year")
    expect stage(tab) == "Closed unfinished"
    expect row_text(tab, "rent").contains("Not checked")
  })
}

test "a preparer's own check doesn't stop them from closing" {
  play(() => {
    season = ready_season()
    give(season.ann, "rent", "1840")
    tab = season.review_tab()
    press(tab, "rent", "Mark checked")
    expect try_closing(tab) == "" and stage(tab) == "Closed"
  })
}

test "a change on another tab stops a closing once, however long ago it came" {
  set_time_limit(2m)
  (delay, is_checked_by_quinn) = (each(0s, 9m, 11m), each(true, false))
  play(() => {
    (season, quinn) = (ready_season(), new_preparer("quinn"))
    judge(season.pat, season.ann_id, "charity", :waiting)
    tab = season.review_tab()
    tab.click("To check (1)")
    give(season.ann, "rent", "1840")
    if is_checked_by_quinn { judge(quinn, season.ann_id, "rent", :checked) }
    wait(delay)
    press(tab, "charity", "Mark checked")
    refusal = try_closing(tab)
    expect season.file().client.closed is none
    expect refusal.contains(Subject.rent.prompt) and not refusal.contains("charity")

    expect try_closing(tab) == ""
    expect stage(tab) == if is_checked_by_quinn { "Closed" } else { "Closed unfinished" }
    expect tab.texts(css("#q-rent .answer")) == ["$1,840.00"]
  })
}

test "a change that the preparer has read and decided on doesn't stop a closing" {
  set_time_limit(2m)
  delay = each(0s, 1h)
  play(() => {
    season = ready_season()
    tab = season.review_tab()
    give(season.ann, "rent", "1840")
    expect becomes_true(15s, () => tab.is_visible("$1,840.00"))
    for label in ["I've read it", "Mark checked"] { press(tab, "rent", label) }
    for label in ["Uncheck", "Mark checked"] { press(tab, "charity", label) }
    wait(delay)
    expect try_closing(tab) == "" and stage(tab) == "Closed"
  })
}

test "a check that's still on its way doesn't stop its preparer's closing" {
  play(() => {
    season = ready_season()
    judge(season.pat, season.ann_id, "charity", :waiting)
    tab = season.review_tab()
    tab.set_network(:late_request(2s))
    press(tab, "charity", "Mark checked")
    _ = try_closing(tab)
    expect becomes_true(15s, () => stage(tab) == "Closed")
  })
}

test "a closing that's lost in an outage doesn't count as being told of a change" {
  play(() => {
    season = ready_season()
    tab = season.review_tab()
    give(season.ann, "rent", "1840")
    wait(15s)
    tab.set_network(:offline)
    _ = try_closing(tab)
    wait(1m)
    tab.set_network(:ok)
    wait(1m)
    expect try_closing(tab).contains(Subject.rent.prompt) and season.file().client.closed is none
  })
}

test "a screen that has followed a reopening or a new year still stops at a change in it" {
  (year, is_changed) = (each(2026, 2027), each(false, true))
  play(() => {
    (season, quinn) = (ready_season(), new_preparer("quinn"))
    close_year(quinn, season.ann_id)
    tab = season.review_tab()
    tab.set_network(:offline)
    quinn.send(
      if year == 2026 {
        reopening(quinn, season.ann_id)
      } else {
        starting_next(quinn, season.ann_id)
      }
    )
    if is_changed { give(season.ann, "estimated", "Yes") }
    tab.set_network(:ok)
    expect becomes_true(60s, () => tab.is_visible("Close {year}"))
    wait(1s)
    expect try_closing(tab, year).contains("Did you make estimated tax payments?") == is_changed
    expect (season.file().client.closed is none) == is_changed
  })
}

test "a refusal names a few questions, including those that a change has retired" {
  play(() => {
    season = ready_season()
    tab = season.review_tab()
    for id in ["moved", "estimated"] { give(season.ann, id, "Yes") }
    expect try_closing(tab)
      .contains("“When did you move?”, “What is your new address?” and 2 more.")

    give(season.ann, "status", "Single")
    expect becomes_true(15s, () => tab.is_visible("Retired (2)"))
    wait(1s)
    for label in ["I've read it", "Mark checked"] { press(tab, "status", label) }
    expect try_closing(tab).contains("since you saw it: “{Subject.spouse.prompt}”.")

    season.pat.send(Server.questions.delete(seen_question(season.pat, "paid")))
    expect try_closing(tab).contains("since you saw it: a deleted question.")
    expect try_closing(tab) == "" and stage(tab) == "Closed unfinished"
  })
}

test "follow-ups that a change has retired stop a closing once, though the change was checked" {
  play(() => {
    season = ready_season(has_retired_gift: false)
    tab = season.review_tab()
    give(season.ann, "rental", "No")
    wait(15s)
    for label in ["I've read it", "Mark checked"] { press(tab, "rental", label) }
    expect try_closing(tab).contains(
      "since you saw it: “{Subject.rent.prompt}”, “Did you pay for repairs to the rental?”."
    )
    expect season.file().client.closed is none
    expect try_closing(tab) == "" and stage(tab) == "Closed" and tab.is_visible("12 of 12 checked")
  })
}

test "reading a change doesn't count for a closing, and a refusal doesn't count as reading" {
  play(() => {
    season = ready_season(has_retired_gift: false)
    tab = season.review_tab()
    give(season.ann, "rent", "1840")
    wait(15s)
    press(tab, "rent", "I've read it")
    expect try_closing(tab).contains("since you saw it: “{Subject.rent.prompt}”.")

    give(season.ann, "spouse", "Sam Li")
    wait(15s)
    refusal = try_closing(tab)
    expect refusal.contains("since you saw it: “{Subject.spouse.prompt}”.")
    expect not refusal.contains(Subject.rent.prompt) and buttons(tab, "spouse") == "I've read it"
    expect try_closing(tab) == "" and stage(tab) == "Closed unfinished"
    expect figures(tab) == "12 2 0 0"
  })
}

// ## Whatever happens while the screen is open

table Subject | prompt: Str {
  rent        | "How much rent did you receive?"
  spouse      | "What is your spouse's full name?"
}

type Step =
  | ann_answers(Subject)
  | ann_replies(Subject)
  | quinn_decides(Subject, is_note: Bool)
  | quinn_pauses_or_resumes(Subject)
  | pat_only_reads(Subject)
  | pat_decides(Subject)
  | pat_decides_on_another_screen(Subject)
  | pat_decides_on_charity
  | pat_checks_all
  | pat_reloads
  | time_passes

// The model's view of an answer. `changes` counts all that anyone has done to it.
data Standing { changes: Int = 0, is_paused: Bool = false }

data Desk {
  season: Season,
  quinn: TestClient,
  tab: BrowserTab,
  saved: List<Standing> = [Standing {}, Standing {}],
  seen_by_pat: List<Standing> = [Standing {}, Standing {}],
}

test "a closing is refused exactly when there's a change that the preparer hasn't dealt with" (
  steps: [Step; 6],
) {
  set_time_limit(5m)
  play(() => {
    (season, quinn) = (ready_season(), new_preparer("quinn"))
    var desk = Desk { season, quinn, tab: season.review_tab() }
    for step in steps { desk.take_step(step) }

    unseen = Subject.all.filter(it => desk.saved[Int(it)] != desk.seen_by_pat[Int(it)])
    refusal = try_closing(desk.tab)
    expect (season.file().client.closed is none) == not unseen.is_empty()
    expect Subject.all.filter(it => refusal.contains(it.prompt)) == unseen
    if not unseen.is_empty() { expect try_closing(desk.tab) == "" }
    expect season.file().client.closed is not none
  })
}

fn Desk.take_step(edit self, step: Step) {
  Season { pat, ann, ann_id } = copy @season
  match step {
    :ann_answers(subject) if @is_asked(subject) => {
      @count_change(subject)
      give(ann, subject.name, Entry.of("{@saved[Int(subject)].changes}") else never)
    }
    :ann_replies(subject) if @is_asked(subject) and @review(subject) is :sent_back(_) => {
      send_reply(ann, subject.name, "It's right.")
      @count_change(subject)
    }
    :quinn_decides(subject, is_note) if @is_asked(subject) => {
      judge(@quinn, ann_id, subject.name, if is_note { :sent_back("Sure?") } else { :checked })
      @count_change(subject)
    }
    :quinn_pauses_or_resumes(subject) => {
      is_paused = @is_asked(subject)
      set_paused(@quinn, subject.name, is_paused)
      @saved[Int(subject)].is_paused = is_paused
    }
    :pat_only_reads(subject) => @read(subject)
    :pat_decides(subject) if @is_asked(subject) => {
      @read(subject)
      before = @season.saved_answer(subject.name)
      @tab.click(css("#q-{subject.name} .decisions button:last-child"))

      // A row may stop one press, to point out a colleague's decision.
      if @season.saved_answer(subject.name) != before { @count_own_decision(subject) }
    }
    :pat_decides_on_another_screen(subject) if @is_asked(subject) => {
      judge(pat, ann_id, subject.name, :checked)
      @count_own_decision(subject)
    }
    :pat_decides_on_charity => {
      wait(1s)  // Otherwise it could be taken for half of a double click.
      @tab.click(css("#q-charity .decisions button:last-child"))
    }
    :pat_checks_all => @check_all()
    :pat_reloads => {
      @tab.reload()
      @seen_by_pat = @saved
    }
    :time_passes => wait(11m)
    else => {}
  }
}

fn Desk.is_asked(self, subject: Subject) -> Bool { not @saved[Int(subject)].is_paused }

fn Desk.review(self, subject: Subject) -> Review { @season.saved_answer(subject.name).review }

fn Desk.count_change(edit self, subject: Subject) { @saved[Int(subject)].changes += 1 }

fn Desk.count_own_decision(edit self, subject: Subject) {
  @count_change(subject)
  @seen_by_pat[Int(subject)] = @saved[Int(subject)]
}

fn Desk.read(self, subject: Subject) {
  wait(5s)
  if @tab.count(css("#q-{subject.name} .changed")) > 0 { press(@tab, subject.name, "I've read it") }
}

fn Desk.check_all(edit self) {
  wait(5s)
  if not @tab.is_visible("Mark all checked") { return }
  waiting = Subject.all.filter(it => @review(it) is :waiting)
  @tab.click("Mark all checked")
  if @tab.count(css("dialog")) > 0 { @tab.click(css("dialog button.primary")) }
  for subject in waiting {
    if @review(subject) is :checked { @count_own_decision(subject) }
  }
}
