// What a client's screen says while a field holds typing that isn't saved.
import test_tabs { BrowserTab, css }
import server/scenarios { TestClient, becomes_true, wait }
import ../share/entry { Entry, entry_for }
import ../share/question { Kind }
import ./main { play }
import ./question_details { Details }
import ./questions
import ./helpers/accounts { invited, new_preparer }
import ./helpers/client_calls { give, own_item }
import ./helpers/pages { badge, figures, press }
import ./helpers/preparer_calls { close_year, judge, set_paused }
import ./helpers/season { ready_season }

with scenarios, test_tabs

test "a reply isn't sent over a correction that isn't saved" {
  play(() => {
    season = ready_season()
    judge(season.pat, season.ann_id, "rent", :sent_back("With the deposit?"))
    (tab, field) = (season.ann.open_tab("/"), css("#q-rent .input input"))
    tab.type(field, "19000")
    tab.type("Your reply", "Corrected above")
    tab.click("Reply")
    expect own_item(season.ann, "rent").answer.status() == :sent_back
    expect tab.has_text(css("#q-rent .note"), "Save or undo your change")
    expect tab.value(field) == "19000" and tab.value("Your reply") == "Corrected above"
    expect badge(tab, "rent") == "Not saved"
    expect tab.texts(css(".owed a")) == ["How much rent did you receive?"]

    press(tab, "rent", "Save")
    expect entry_for(own_item(season.ann, "rent").answer.value) == "19,000.00"
    expect badge(tab, "rent") == "Received" and figures(tab) == "13 1 0 0"
    expect tab.is_visible("That's everything for now")
  })
}

test "typing over a checked answer isn't shown as checked, until it's put back" {
  play(() => {
    (tab, field) = (ready_season().ann.open_tab("/"), css("#q-rent input"))
    tab.type(field, "19000")
    expect badge(tab, "rent") == "Not saved" and badge(tab, "spouse") == "Checked"
    expect not tab.is_visible("You're all set") and tab.is_visible("14 of 14 checked")
    tab.type(field, "18,400.00")
    expect badge(tab, "rent") == "Checked" and tab.is_visible("You're all set")
  })
}

test "typing that comes back after a reload or a link is still not saved, and Undo takes it out" {
  by_reload = each(true, false)
  play(() => {
    (tab, field) = (ready_season().ann.open_tab("/checklist"), css("#q-rent input"))
    tab.type(field, "1900")
    tab.type(field, "19000")
    if by_reload {
      tab.reload()
    } else {
      tab.click("Your account")
      tab.back()
    }

    expect tab.value(field) == "19000" and badge(tab, "rent") == "Not saved"
    expect tab.is_visible("Save or undo it, under “How much rent did you receive?”")
    press(tab, "rent", "Undo")
    expect tab.value(field) == "18,400.00" and badge(tab, "rent") == "Checked"
    expect tab.is_visible("You're all set")
  })
}

test "typing stops only its own question's reply, and doesn't count once its field has gone" {
  play(() => {
    season = ready_season()
    judge(season.pat, season.ann_id, "rent", :sent_back("With the deposit?"))
    tab = season.ann.open_tab("/")
    tab.type(css("#q-spouse textarea"), "Sam Li")
    tab.type("Your reply", "Without.")
    tab.click("Reply")
    expect badge(tab, "rent") == "Received" and badge(tab, "spouse") == "Not saved"
    expect tab.texts(css("h1")) == ["You have a change that isn't saved"]

    set_paused(season.pat, "spouse", true)
    expect becomes_true(15s, () => tab.is_visible("That's everything for now"))
    set_paused(season.pat, "spouse", false)
    expect becomes_true(15s, () => badge(tab, "spouse") == "Checked")
    expect tab.value(css("#q-spouse textarea")) == "Sam Lee"
  })
}

test "an answer that's typed back as it was isn't saved if another screen has since changed it" {
  play(() => {
    season = ready_season()
    (tab, field) = (season.ann.open_tab("/"), css("#q-rent input"))
    tab.type(field, "19000")
    give(season.ann, "rent", "1840")
    wait(3s)
    tab.type(field, "18,400.00")
    expect badge(tab, "rent") == "Not saved"
    press(tab, "rent", "Undo")
    expect tab.value(field) == "1,840.00" and badge(tab, "rent") == "Received"
  })
}

test "the same amount in another spelling is saved as no change, and keeps its check" {
  play(() => {
    (tab, field) = (ready_season(has_retired_gift: false).ann.open_tab("/"), css("#q-rent input"))
    tab.type(field, "$18400")
    expect badge(tab, "rent") == "Not saved"
    press(tab, "rent", "Save")
    expect tab.value(field) == "18,400.00" and badge(tab, "rent") == "Checked"
    expect tab.is_visible("You're all set")
  })
}

test "when a year closes over typing, the page shows what's saved, and a notice what was typed" {
  play(() => {
    season = ready_season(has_retired_gift: false)
    tab = season.ann.open_tab("/")
    tab.type(css("#q-rent input"), "19000")
    close_year(season.pat, season.ann_id)
    expect becomes_true(15s, () => tab.is_visible("This year is closed"))
    expect tab.texts(css("#q-rent .answer")) == ["$18,400.00"] and badge(tab, "rent") == "Checked"
    expect tab.has_text(css("#notices"), "19000")
  })
}

// ## Whatever a client does with a field

table Typed | kind: Kind | first: Entry | second: Entry      | refused: Entry {
  text      | :text      | "Sam Lee"    | "Sam Li"           | ""
  amount    | :amount    | "18,400.00"  | "19,000.00"        | "12,50"
  date      | :date      | "2026-06-01" | "2026-07-01"       | "1899-07-01"
  words     | :document  | "It's lost"  | "It's in the mail" | ""
}

type Step =
  | types(is_first: Bool)
  | types_what_is_refused
  | saves
  | saves_offline
  | replies
  | reloads
  | saves_on_another_screen(is_first: Bool)
  | is_checked
  | is_sent_back

// Ann has answered the only question.
data Form {
  pat: TestClient,
  ann: TestClient,
  ann_id: Text,
  id: Text,
  typed: Typed,
  tab: BrowserTab,
}

fn Form.new(typed: Typed) -> Form {
  (pat, (ann, ann_id)) = (new_preparer("pat"), invited("ann"))
  id = pat.send(Server.questions.add(Details { prompt: "Tell us", kind: typed.kind }))
  give(ann, id, typed.first)
  Form { pat, ann, ann_id, id, typed, tab: ann.open_tab("/") }
}

test "the screen says that an answer isn't saved exactly while its field differs from what is" (
  typed: Typed,
  steps: [Step; 6],
) {
  set_time_limit(2m)
  play(() => {
    form = Form(typed)
    for step in [Step.is_checked, :types(false)][..] + steps[..] {
      form.take_step(step)
      wait(3s)
      form.expect_the_truth()
    }
  })
}

const only_field = "[aria-label='Tell us']"

fn Form.entry(self, is_first: Bool) -> Entry {
  if is_first { @typed.first } else { @typed.second }
}

fn Form.is_unsaved(self) -> Bool {
  @tab.value(css(only_field)) != entry_for(own_item(@ann, @id).answer.value)
}

fn Form.take_step(self, step: Step) {
  match step {
    :types(is_first) => @tab.type(css(only_field), @entry(is_first))
    :types_what_is_refused => @tab.type(css(only_field), @typed.refused)
    :saves => if @tab.is_visible("Save") { @tab.click("Save") }
    :saves_offline => if @tab.is_visible("Save") {
      @tab.set_network(:offline, optional: true)
      @tab.click("Save")
      wait(40s)
      @expect_the_truth()
      @tab.set_network(:ok)
      wait(30s)
    }
    :replies => if @tab.is_visible("Reply") {
      was_unsaved = @is_unsaved()
      @tab.type("Your reply", "See above")
      @tab.click("Reply")
      expect own_item(@ann, @id).answer.status().is_owed() == was_unsaved
    }
    :reloads => @tab.reload()
    :saves_on_another_screen(is_first) => {
      // A date field takes no new value until she has left it.
      @tab.click(css("h1"))
      give(@ann, @id, @entry(is_first))
    }
    :is_checked => judge(@pat, @ann_id, @id, :checked)
    :is_sent_back => judge(@pat, @ann_id, @id, :sent_back("Sure?"))
  }
}

fn Form.expect_the_truth(self) {
  (label, heading, counts) = match own_item(@ann, @id).answer.review {
    :checked => ("Checked", "You're all set", "1 0 0 0")
    :waiting => ("Received", "That's everything for now", "0 1 0 0")
    :sent_back(_) => ("Sent back", "We still need 1 answer from you", "0 0 1 0")
  }

  expect figures(@tab) == counts
  if @is_unsaved() {
    expect badge(@tab, @id) == "Not saved"
    expect @tab.is_visible(heading) == (label == "Sent back")
  } else {
    expect badge(@tab, @id) == label and @tab.is_visible(heading)
  }
}
