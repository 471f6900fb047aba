import calls { ExportCall }
import tasks
import server/scenarios { TestClient, kill, start }
import ../share/answer { Review }
import ../share/entry { Entry }
import ../share/progress { Progress }
import ../share/question { Question }
import ./account { signed_in }
import ./answers { answering, give, own_item }
import ./clients { ClientFile }
import ./documents { remove_file, upload }
import ./main { play }
import ./people { invited }
import ./question_details { Details }
import ./questions { rewrite_question, seen_question }
import ./reviews { deciding, judge, send_reply }

with scenarios

pub data Season { pat: TestClient, ann: TestClient, ann_id: Text }

// Pat has checked all 14 of Ann's answers that apply in 2026, and her gift of $50 is retired.
pub fn ready_season() -> Season {
  (pat, (ann, ann_id)) = (signed_in("admin"), invited("ann"))
  pat.send(Server.questions.add_standard())
  given: [(Str, Entry)] = [
    ("status", "Married"), ("spouse", "Sam Lee"), ("employed", "Yes"), ("rental", "Yes"),
    ("rent", "18400"), ("charity", "Yes"), ("given", "50"),
  ]

  for (id, entry) in given { give(ann, id, entry) }
  upload(ann, "w2", "acme.pdf")
  judge(pat, ann_id, "given", :checked)
  for id in [
    "moved", "dependents", "freelance", "invested", "mortgage", "repairs", "charity", "estimated",
  ] {
    give(ann, id, "No")
  }

  for item in ann.send(Server.answers.mine()).items {
    judge(pat, ann_id, item.question.id, :checked)
  }

  Season { pat, ann, ann_id }
}

pub fn Season.file(self) -> ClientFile { @pat.send(Server.clients.file(@ann_id)) }

pub fn Season.w2_path(self) -> Text {
  "/files/{@ann_id}/{own_item(@ann, "w2").answer.files()[0].id}"
}

pub fn Season.set_paused(self, id: Str, is_paused: Bool) {
  @pat.send(Server.questions.set_paused(seen_question(@pat, id), is_paused))
}

// The call that a preparer's screen would make, if it were loaded now.
pub fn closing_now(preparer: TestClient, client_id: Str) -> ExportCall<()> {
  file = preparer.send(Server.clients.file(client_id))
  Server.tax_years.close(client_id, file.client.year, Seen.of(file.marks))
}

pub fn close_year(preparer: TestClient, client_id: Str) {
  preparer.send(closing_now(preparer, client_id))
}

fn stamp_of(preparer: TestClient, client_id: Str) -> (Year, Seen<Stamp>) {
  client = preparer.send(Server.clients.file(client_id)).client
  (client.year, Seen.of(client.closed else panic("it isn't closed")))
}

pub fn reopening(preparer: TestClient, client_id: Str) -> ExportCall<()> {
  (year, seen) = stamp_of(preparer, client_id)
  Server.tax_years.reopen(client_id, year, seen)
}

test "a closed year takes no answer, file, removal, decision or reminder, and can still be read" {
  play(() => {
    season = ready_season()
    Season { pat, ann, ann_id } = season
    expect ann.send(closing_now(pat, ann_id)) fails e and e.kind is :forbidden
    open = season.file()
    close_year(pat, ann_id)

    refusal = "The tax year 2026 is closed, so nothing was saved."
    expect give(ann, "rent", "1840") fails e and e.message == refusal
    expect upload(ann, "w2", "late.pdf") fails e and e.message == refusal
    expect remove_file(ann, "w2", "acme.pdf") fails e and e.message == refusal
    expect judge(pat, ann_id, "rent", :waiting) fails e and e.message == refusal
    expect pat.send(Server.reminders.send(ann_id, 2026)) fails e and e.message == refusal
    expect close_year(pat, ann_id) fails e and e.message == refusal

    kill()
    start([])
    closed = season.file()
    expect closed.sheet == open.sheet and closed.client.stage == :closed
    expect closed.client.closed?.preparer == "Admin"
    for reader in [ann, pat] {
      expect reader.get(season.w2_path()).contains("%PDF-1.7 acme.pdf")
    }
  })
}

test "a client is sent no more of a closed year than of an open one, and can't reply in it" {
  play(() => {
    Season { pat, ann, ann_id } = ready_season()
    judge(pat, ann_id, "rent", :sent_back("With the deposit?"))
    open = ann.send(Server.answers.mine())
    close_year(pat, ann_id)
    closed = ann.send(Server.answers.mine())
    expect closed.closed_at is not none and closed.retired_count == 1
    expect closed == answers.OwnChecklist { ..open, closed_at: closed.closed_at }
    expect send_reply(ann, "rent", "Without.") fails e and e.message.contains("is closed")
  })
}

type Meanwhile =
  | new_rent
  | changed_back_and_checked
  | unchecked
  | checked_again
  | new_question
  | paused
  | retired_answer_changed
  | reworded
  | moved
  | new_follow_up_for_others

test "closing is refused if an answer, a check or what applies has changed, and only then" {
  meanwhile = each(Meanwhile.all)
  play(() => {
    season = ready_season()
    Season { pat, ann, ann_id } = season
    season.set_paused("spouse", true)
    from_old_screen = closing_now(pat, ann_id)
    season.make(meanwhile)
    if meanwhile is :reworded | :moved | :new_follow_up_for_others {
      pat.send(from_old_screen)
    } else {
      expect pat.send(from_old_screen) fails e and e.code == "changed_elsewhere"
      expect season.file().client.closed is none
    }
  })
}

fn Season.make(self, change: Meanwhile) {
  match change {
    :new_rent => give(@ann, "rent", "1840")
    :changed_back_and_checked => {
      give(@ann, "rent", "1840")
      give(@ann, "rent", "18400")
      judge(invited("sam", :preparer).0, @ann_id, "rent", :checked)
    }
    :unchecked => judge(@pat, @ann_id, "rent", :waiting)
    :checked_again => for review in [Review.waiting, Review.checked] {
      judge(@pat, @ann_id, "rent", review)
    }
    :new_question => _ = @pat.send(Server.questions.add(Details { prompt: "Any tips?" }))
    :paused => @set_paused("rent", true)
    :retired_answer_changed => {
      @set_paused("spouse", false)
      give(@ann, "spouse", "Sam Li")
      @set_paused("spouse", true)
    }
    :reworded => rewrite_question(@pat, "rent", it => { it.prompt = "Rent received?" })
    :moved => @pat.send(Server.questions.move(seen_question(@pat, "moved"), :topic(:other), none))
    :new_follow_up_for_others => _ = @pat.send(Server.questions.add(Details {
      prompt: "Where to?",
      parent_id: "moved",
      opens_on: ["Yes"],
    }))
  }
}

test "of a closing and a change at the same time, exactly one is saved" {
  play(() => {
    (pat, (ann, ann_id)) = (signed_in("admin"), invited("ann"))
    id = pat.send(Server.questions.add(Details { prompt: "Any tips?" }))
    (closing_it, change) = (closing_now(pat, ann_id), answering(own_item(ann, id), "Yes"))
    simulate(only: [], () => {
      _ = tasks.map_index(2, i => if i == 0 {
        pat.post_call(closing_it)
      } else {
        ann.post_call(change)
      })
    })

    checklist = ann.send(Server.answers.mine())
    expect (checklist.closed_at is none) == (checklist.items[0].answer.value is not none)
  })
}

test "edits to the questions don't alter a closed year, until it's reopened under them" {
  play(() => {
    season = ready_season()
    Season { pat, ann, ann_id } = season
    close_year(pat, ann_id)
    (closed, own) = (season.file(), ann.send(Server.answers.mine()))
    rewrite_question(pat, "rent", it => { it.prompt = "Rent received?" })
    _ = pat.send(Server.questions.add(Details { prompt: "Any tips?" }))
    season.set_paused("employed", true)
    pat.send(Server.questions.move(seen_question(pat, "moved"), :topic(:other), none))
    expect season.file() == closed and ann.send(Server.answers.mine()) == own
    expect pat.send(Server.clients.list()).map(it => it.progress) == [Progress { checked: 14 }]

    expect pat.send(Server.questions.delete(seen_question(pat, "rent"))) fails e
      and e.message.contains("Pause it instead")
    expect rewrite_question(pat, "spouse", it => { it.kind = :document }) fails e
      and e.field == "kind"

    pat.send(reopening(pat, ann_id))
    reopened = season.file()
    expect reopened.client.progress == Progress { checked: 12, unanswered: 1 }
    expect reopened.sheet.retired.map(it => it.question.id) == ["employed", "w2", "given"]
    expect own_item(ann, "rent").question.prompt == "Rent received?"
  })
}

test "a reopened year is as it was, and an old screen can't reopen it once it's closed again" {
  play(() => {
    season = ready_season()
    Season { pat, ann, ann_id } = season
    judge(pat, ann_id, "rent", :sent_back("With the deposit?"))
    open = season.file()
    close_year(pat, ann_id)
    first = reopening(pat, ann_id)
    expect ann.send(first) fails e and e.kind is :forbidden
    pat.send(first)
    expect season.file() == open
    expect pat.send(first) fails e and e.message == "The tax year 2026 isn't closed."

    give(ann, "rent", "19000")
    close_year(pat, ann_id)
    expect pat.send(first) fails e and e.code == "changed_elsewhere"
  })
}
