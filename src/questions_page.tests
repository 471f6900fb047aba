// The Questions screen.
import test_tabs { BrowserTab, css }
import server/scenarios { wait }
import ./main { play }
import ./questions
import ./helpers/accounts { new_client, signed_in }
import ./helpers/client_calls { give, own_item }
import ./helpers/office { open_office }
import ./helpers/preparer_calls { rewrite_question, seen_question }
import ./helpers/season { ready_season }

with scenarios, test_tabs

fn select(tab: BrowserTab, prompt: Str) { tab.click(css(".outline-prompt", text: prompt)) }

test "a preparer writes a question, and a follow-up for two of its answers" {
  play(() => {
    tab = signed_in("admin").open_tab("/questions")
    expect tab.is_visible("No questions yet")
    tab.click("New question")
    tab.type("Question", "How do you work?")
    tab.type("Kind of answer", "One of several")
    tab.type("Choices, one on each line", "Employed")
    tab.click("Add question")
    expect tab.is_visible("Give at least two choices, one on each line.")
    tab.type("Choices, one on each line", "Employed\nFreelance\nBoth")
    tab.type("Topic", "Income")
    tab.click("Add question")

    tab.click("Add follow-up")
    tab.type("Question", "Your W-2")
    tab.click("Both")
    tab.click("Add question")
    expect tab.texts(css(".outline strong")) == ["Income"]
    expect tab.texts(css(".outline-prompt")) == ["How do you work?", "Your W-2"]
    expect tab.texts(css(".outline .badge")) == ["If Employed or Both"]

    tab.click("Delete")
    tab.click("Delete it")
    expect tab.texts(css(".outline-prompt")) == ["How do you work?"]
  })
}

test "a question that has been answered can be reworded or paused, but not deleted" {
  play(() => {
    office = open_office()
    for name in ["ann", "bo"] { give(new_client(name), office.gifts, "No") }
    give(new_client("cy"), office.rental, "No")
    tab = office.pat.open_tab("/questions")
    select(tab, "Any gifts?")
    expect tab.has_text(css("#editor"), "Answered by 2 clients.") and not tab.is_visible("Delete")
    tab.type("Question", "Any donations?")
    tab.click("Save question")
    tab.click("Pause")
    saved = office.question(office.gifts).value
    expect saved.prompt == "Any donations?" and saved.is_paused and tab.is_visible("Paused")
  })
}

test "a move in the outline asks first if it would change who is asked" {
  play(() => {
    office = open_office()
    tab = office.pat.open_tab("/questions")
    select(tab, "The lease")
    tab.press_in(css("[role=tree]"), "alt+shift+up")
    expect office.prompts() == "Own a rental? Let it out? The lease Rent received? Any gifts?"
    tab.press_in(css("[role=tree]"), "alt+shift+left")
    expect office.question(office.lease).value.parent_id() == office.let_out
    tab.click("Move it")
    expect office.question(office.lease).value.parent_id() == office.rental
  })
}

test "a question that's dragged while it's being reworded keeps both changes" {
  play(() => {
    office = open_office()
    tab = office.pat.open_tab("/questions?selected={office.gifts}")
    tab.type("Question", "Any tips?")
    tab.drag(
      css(".outline-prompt", text: "Any gifts?"),
      css(".outline-prompt", text: "Let it out?"),
    )
    tab.click("Move it")

    // The form stops the first press, to point out the move.
    tab.click("Save question")
    expect tab.has_text(css("#editor"), "This changed while you were editing.")
    tab.click("Save question")
    saved = office.question(office.gifts).value
    expect saved.prompt == "Any tips?" and saved.parent_id() == office.let_out
  })
}

test "a preparer is told to add a new question, in place of making an answered one a document" {
  play(() => {
    office = open_office()
    office.rewrite(office.gifts, it => { it.kind = :text })
    give(new_client("ann"), office.gifts, "About 9,000")
    tab = office.pat.open_tab("/questions?selected={office.gifts}")
    tab.type("Kind of answer", "Document")
    tab.click("Save question")
    expect tab.has_text(css("#editor form"), "Add a new question instead.")
  })
}

test "the outline says that more follows, for just as long as some does" {
  play(() => {
    tab = signed_in("admin").open_tab("/questions")
    tab.resize(1280, 800)
    tab.click("Use the standard questions")
    hint = "Scroll for more questions"
    box = tab.bounding_box(css(".more-below"))
    expect tab.is_visible(hint) and box.y + box.height <= 800.0
    tab.scroll_by(css("[role=tree]"), 0.0, 2000.0)
    expect not tab.is_visible(hint)
    tab.scroll_by(css("[role=tree]"), 0.0, -100.0)
    expect tab.is_visible(hint)
    tab.resize(1280, 1400)
    expect not tab.is_visible(hint)
  })
}

// ## Who is asked

fn ticks(tab: BrowserTab) -> List<Text> {
  tab.texts(css("#editor fieldset label")).filter(option => tab.is_checked(option))
}

test "passing through “Depends on” changes nothing, and changing who is asked is confirmed" {
  play(() => {
    (season, bo) = (ready_season(), new_client("bo"))
    give(bo, "status", "Married")
    tab = season.pat.open_tab("/questions?selected=spouse")
    tab.type("Question", "Who is your spouse?")
    for key in ["down", "up"] { tab.press_in("Depends on", key) }
    expect ticks(tab) == ["Married"]
    tab.click("Save question")
    expect tab.count(css("dialog")) == 0
    owed = own_item(bo, "spouse")
    expect owed.question.prompt == "Who is your spouse?" and owed.answer.status().is_owed()

    tab.click("Dismiss")  // The toast is over the button.
    for option in ["Single", "Married"] { tab.click(option) }
    tab.click("Save question")
    expect tab.has_text(css("dialog"), "marital status on December 31?” is “Single”.")
    tab.click("Cancel")
    expect seen_question(season.pat, "spouse").value == owed.question and ticks(tab) == ["Single"]

    tab.click("Save question")
    tab.click("Save the change")
    expect season.file().sheet.retired.map(it => it.question.id) == ["spouse", "given"]
    expect season.ann.open_tab("/").is_visible("13 of 13 checked")
  })
}

test "passing through “Depends on” keeps the ticks of a follow-up that's being added" {
  play(() => {
    tab = signed_in("admin").open_tab("/questions")
    for label in ["Use the standard questions", "Add follow-up", "Widowed", "Single"] {
      tab.click(label)
    }

    for key in ["down", "up"] { tab.press_in("Depends on", key) }
    expect ticks(tab) == ["Widowed"]
  })
}

test "a colleague's edit while the question about who is asked is open isn't undone" {
  play(() => {
    office = open_office()
    tab = office.pat.open_tab("/questions?selected={office.rent}")
    for label in ["No", "Save question"] { tab.click(label) }
    office.rewrite(office.rent, it => { it.prompt = "Gross rent?" })
    edited = office.question(office.rent).value
    wait(5s)
    tab.click("Save the change")
    expect office.question(office.rent).value == edited and not tab.is_visible("Question saved")
  })
}

table Parent | label: Str {
  nothing    | "Nothing: ask every client"
  status     | "What was your marital status on December 31?"
  rental     | "Do you own a rental property?"
}

test "a save is confirmed exactly when it changes who is asked, and says who will be" {
  set_time_limit(2m)
  (id, passed, last) = (each("spouse", "charity"), each(Parent.all), each(Parent.all))
  retick = each(false, true)
  play(() => {
    admin = signed_in("admin")
    admin.send(Server.questions.add_standard())
    rewrite_question(admin, "spouse", it => { it.opens_on = ["Married", "Widowed"] })
    saved = seen_question(admin, id).value
    tab = admin.open_tab("/questions?selected={id}")
    for parent in [passed, last] { tab.type("Depends on", parent.label) }
    is_back = last == if id == "spouse" { Parent.status } else { Parent.nothing }
    if is_back and last is :status {
      expect ticks(tab) == ["Married", "Widowed"]

      // The same ticks in another order open it for the same clients.
      if retick {
        for _ in 0..2 {
          tab.click("Married")
          wait(1s)
        }
      }
    } else if retick and last is not :nothing {
      tab.click(if last is :status { "Widowed" } else { "No" })
    }

    ticked = ticks(tab)
    tab.click("Save question")
    expect tab.count(css("dialog")) == if is_back { 0 } else { 1 }
    if not is_back {
      who = if last is :nothing {
        "Every client"
      } else {
        "“{last.label}” is “{ticked.join("” or “")}”."
      }

      expect tab.has_text(css("dialog"), who) and seen_question(admin, id).value == saved
      tab.click("Save the change")
    }

    match seen_question(admin, id).value.place {
      :topic(_) => expect last is :nothing
      :follow_up(condition) =>
        expect condition.parent_id == last.name and condition.answers.sorted() == ticked.sorted()
    }
  })
}
