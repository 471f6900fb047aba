import tasks
import server/scenarios { TestClient, checkpoint, kill, last_as_reply, start, wait }
import ../share/answer { Review }
import ../share/progress { Progress }
import ./answers
import ./clients { ClientFile }
import ./documents
import ./main { play }
import ./question_details { Details }
import ./questions
import ./reviews
import ./helpers/accounts { id_of, invited, new_preparer, signed_in }
import ./helpers/client_calls { answering, give, own_item, pdf, remove_file, send_reply, upload }
import ./helpers/preparer_calls {
  close_year, closing_now, deciding, judge, move_on, reopening, rewrite_question, seen_question,
  set_paused, starting_for_all, starting_next,
}
import ./helpers/season { Season, late_season, ready_season }

with scenarios

test "a closed year takes no answer, file, removal, decision or reminder, and can still be read" {
  play(() => {
    season = ready_season()
    Season { pat, ann, ann_id } = season
    expect ann.send(closing_now(pat, ann_id)) fails e and e.kind is :forbidden
    open = season.file()
    close_year(pat, ann_id)

    refusal = "The tax year 2026 is closed, so nothing was saved."
    expect give(ann, "rent", "1840") fails e and e.message == refusal
    expect upload(ann, "w2", "late.pdf") fails e and e.message == refusal
    expect remove_file(ann, "w2", "acme.pdf") fails e and e.message == refusal
    expect judge(pat, ann_id, "rent", :waiting) fails e and e.message == refusal
    expect pat.send(Server.reminders.send(ann_id, 2026)) fails e and e.message == refusal
    expect close_year(pat, ann_id) fails e and e.message == refusal

    kill()
    start([])
    closed = season.file()
    expect closed.sheet == open.sheet and closed.client.stage == :closed
    expect closed.client.closed?.preparer == "pat"
    for reader in [ann, pat] {
      expect reader.get(season.w2_path()).contains("%PDF-1.7 acme.pdf")
    }
  })
}

test "a client is sent no more of a closed year than of an open one, and can't reply in it" {
  play(() => {
    Season { pat, ann, ann_id } = ready_season()
    judge(pat, ann_id, "rent", :sent_back("With the deposit?"))
    open = ann.send(Server.answers.mine())
    close_year(pat, ann_id)
    closed = ann.send(Server.answers.mine())
    expect closed.closed_at is not none and closed.retired_count == 1
    expect closed == answers.OwnChecklist { ..open, closed_at: closed.closed_at }
    expect send_reply(ann, "rent", "Without.") fails e and e.message.contains("is closed")
  })
}

type Meanwhile =
  | new_rent
  | changed_back_and_checked
  | unchecked
  | checked_again
  | own_decision
  | changed_above_own_note
  | resumed
  | new_question
  | paused
  | retired_answer_changed
  | reworded
  | moved
  | new_follow_up_for_others

test "closing is refused if an answer, a check or what applies has changed, and only then" {
  meanwhile = each(Meanwhile.all)
  play(() => {
    season = ready_season()
    Season { pat, ann, ann_id } = season
    set_paused(season.pat, "spouse", true)
    from_old_screen = closing_now(pat, ann_id)
    season.make(meanwhile)
    if meanwhile is :own_decision | :reworded | :moved | :new_follow_up_for_others {
      pat.send(from_old_screen)
    } else {
      expect pat.send(from_old_screen) fails e and e.code == "changed_elsewhere"
      expect season.file().client.closed is none
    }
  })
}

fn Season.make(self, change: Meanwhile) {
  match change {
    :new_rent => give(@ann, "rent", "1840")
    :changed_back_and_checked => {
      give(@ann, "rent", "1840")
      give(@ann, "rent", "18400")
      judge(new_preparer("sam"), @ann_id, "rent", :checked)
    }
    :unchecked => judge(new_preparer("sam"), @ann_id, "rent", :waiting)
    :checked_again => {
      sam = new_preparer("sam")
      for review in [Review.waiting, Review.checked] { judge(sam, @ann_id, "rent", review) }
    }
    :own_decision => judge(@pat, @ann_id, "rent", :waiting)
    :changed_above_own_note => {
      judge(@pat, @ann_id, "rent", :sent_back("With the deposit?"))
      for entry in ["No", "Yes"] { give(@ann, "rental", entry) }
      for id in ["rental", "repairs"] { judge(@pat, @ann_id, id, :checked) }
    }
    :resumed => set_paused(@pat, "spouse", false)
    :new_question => _ = @pat.send(Server.questions.add(Details { prompt: "Any tips?" }))
    :paused => set_paused(@pat, "rent", true)
    :retired_answer_changed => {
      set_paused(@pat, "spouse", false)
      give(@ann, "spouse", "Sam Li")
      set_paused(@pat, "spouse", true)
    }
    :reworded => rewrite_question(@pat, "rent", it => { it.prompt = "Rent received?" })
    :moved => @pat.send(Server.questions.move(seen_question(@pat, "moved"), :topic(:other), none))
    :new_follow_up_for_others => _ = @pat.send(Server.questions.add(Details {
      prompt: "Where to?",
      parent_id: "moved",
      opens_on: ["Yes"],
    }))
  }
}

test "of a closing and a change at the same time, exactly one is saved" {
  play(() => {
    (admin, (ann, ann_id)) = (signed_in("admin"), invited("ann"))
    id = admin.send(Server.questions.add(Details { prompt: "Any tips?" }))
    (closing_it, change) = (closing_now(admin, ann_id), answering(own_item(ann, id), "Yes"))
    simulate(only: [], () => {
      _ = tasks.map_index(2, i => if i == 0 {
        admin.post_call(closing_it)
      } else {
        ann.post_call(change)
      })
    })

    checklist = ann.send(Server.answers.mine())
    expect (checklist.closed_at is none) == (checklist.items[0].answer.value is not none)
  })
}

test "edits to the questions don't alter a closed year, until it's reopened under them" {
  play(() => {
    season = ready_season()
    Season { pat, ann, ann_id } = season
    close_year(pat, ann_id)
    (closed, own) = (season.file(), ann.send(Server.answers.mine()))
    rewrite_question(pat, "rent", it => { it.prompt = "Rent received?" })
    _ = pat.send(Server.questions.add(Details { prompt: "Any tips?" }))
    set_paused(season.pat, "employed", true)
    pat.send(Server.questions.move(seen_question(pat, "moved"), :topic(:other), none))
    expect season.file() == closed and ann.send(Server.answers.mine()) == own
    expect pat.send(Server.clients.list()).map(it => it.progress) == [Progress { checked: 14 }]

    expect pat.send(Server.questions.delete(seen_question(pat, "rent"))) fails e
      and e.message.contains("Pause it instead")
    expect rewrite_question(pat, "spouse", it => { it.kind = :document }) fails e
      and e.field == "kind"

    pat.send(reopening(pat, ann_id))
    reopened = season.file()
    expect reopened.client.progress == Progress { checked: 12, unanswered: 1 }
    expect reopened.sheet.retired.map(it => it.question.id) == ["employed", "w2", "given"]
    expect own_item(ann, "rent").question.prompt == "Rent received?"
  })
}

test "a reopened year is as it was, and an old screen can't reopen it once it's closed again" {
  play(() => {
    season = ready_season()
    Season { pat, ann, ann_id } = season
    judge(pat, ann_id, "rent", :sent_back("With the deposit?"))
    open = season.file()
    close_year(pat, ann_id)
    first = reopening(pat, ann_id)
    expect ann.send(first) fails e and e.kind is :forbidden
    pat.send(first)
    expect season.file() == open
    expect pat.send(first) fails e and e.message == "The tax year 2026 isn't closed."

    give(ann, "rent", "19000")
    close_year(pat, ann_id)
    expect pat.send(first) fails e and e.code == "changed_elsewhere"
  })
}

test "the next year starts blank and sends no mail, and the past one can't be reopened" {
  play(() => {
    season = ready_season()
    Season { pat, ann, ann_id } = season
    close_year(pat, ann_id)
    (reopen_it, start_it) = (reopening(pat, ann_id), starting_next(pat, ann_id))
    expect ann.send(start_it) fails e and e.kind is :forbidden
    since = checkpoint()
    pat.send(start_it)
    wait(10m)
    expect since.outgoing_calls("MAIL").is_empty()
    for call in [reopen_it, start_it] {
      expect pat.send(call) fails e and e.message == "The year after 2026 has already been started."
    }

    file = season.file()
    expect file.years == [2026, 2027] and file.sheet.retired.is_empty()
    expect file.client.stage == :not_started and file.client.progress == Progress { unanswered: 10 }
    for year in [Year(2025), Year(2028)] {
      expect ann.send(Server.answers.mine(year)) fails e and e.kind is :not_found
      expect pat.send(Server.clients.file(ann_id, year)) fails e and e.kind is :not_found
    }
  })
}

test "no year is started after one that's open, or after 2100" {
  play(() => {
    (admin, (_, id)) = (signed_in("admin"), invited("ann", year: 2099))
    close_year(admin, id)
    start_it = starting_next(admin, id)
    admin.send(reopening(admin, id))
    expect admin.send(start_it) fails e and e.message == "The tax year 2099 isn't closed."
    move_on(admin, id)
    expect move_on(admin, id) fails e and e.message == "2100 is the last year that can be started."
  })
}

test "of a reopening and a start at the same time, exactly one is saved" {
  play(() => {
    (admin, (_, id)) = (signed_in("admin"), invited("ann"))
    close_year(admin, id)
    both = [reopening(admin, id), starting_next(admin, id)]
    simulate(only: [], () => { _ = tasks.map_index(2, i => admin.post_call(both[i])) })
    file = admin.send(Server.clients.file(id, 2026))
    expect (file.client.closed is none) == (file.years == [2026])
  })
}

test "nothing from last year's screens is saved, though the answers look the same this year" {
  play(() => {
    (admin, (ann, ann_id)) = (signed_in("admin"), invited("ann"))
    admin.send(Server.questions.add_standard())
    answer_alike(admin, ann, ann_id)
    w2 = own_item(ann, "w2").question
    pats = [deciding(admin, ann_id, "status", :checked), Server.reminders.send(ann_id, 2026)]
    answer = answering(own_item(ann, "spouse"), "Sam Lee")
    employed = Seen.of(own_item(ann, "employed").answer.version("employed"))
    upload(ann, "w2", "acme.pdf")
    anns = [
      Server.documents.add(2026, w2, pdf("late.pdf")),
      Server.documents.remove(2026, Seen.of(w2), own_item(ann, "w2").answer.files()[0].id),
      Server.reviews.reply(2026, employed, "Yes."),
    ]

    close_it = closing_now(admin, ann_id)
    move_on(admin, ann_id)
    answer_alike(admin, ann, ann_id)
    before = both_years(admin, ann_id)
    for call in pats[..] + [close_it] {
      expect admin.send(call) fails e and e.message.contains("2026 is closed")
    }

    for call in anns {
      expect ann.send(call) fails e and e.message.contains("2026 is closed")
    }

    expect ann.send(answer) fails e and e.message.contains("2026 is closed")

    // Nor does a past year's file go with a call that names this year.
    file_id = before[0].sheet.applying.flat_map(it => it.answer.files())[0].id
    expect ann.send(Server.documents.remove(2027, Seen.of(w2), file_id)) fails e
      and e.kind is :not_found
    expect both_years(admin, ann_id) == before
  })
}

fn answer_alike(preparer: TestClient, client: TestClient, client_id: Str) {
  give(client, "status", "Married")
  give(client, "employed", "Yes")
  judge(preparer, client_id, "employed", :sent_back("Still?"))
}

fn both_years(preparer: TestClient, client_id: Str) -> List<ClientFile> {
  [Year(2026), Year(2027)].map(year => preparer.send(Server.clients.file(client_id, year)))
}

test "a past year blocks no edit, reads the same after a restart, and is hidden from others" {
  play(() => {
    season = ready_season()
    (Season { pat, ann, ann_id }, (bo, _), w2_path) = (season, invited("bo"), season.w2_path())
    close_year(pat, ann_id)
    (closed, own) = (season.file(), ann.send(Server.answers.mine()))
    pat.send(starting_next(pat, ann_id))
    pat.send(Server.questions.delete(seen_question(pat, "rent")))
    rewrite_question(pat, "spouse", it => { it.kind = :document })

    kill()
    start([])
    years: List<Year> = [2026, 2027]
    expect pat.send(Server.clients.file(ann_id, 2026)) == ClientFile { ..closed, years }
    expect ann.send(Server.answers.mine(2026)) == answers.OwnChecklist { ..own, years }
    for reader in [ann, pat] { expect reader.get(w2_path).contains("%PDF-1.7 acme.pdf") }
    expect bo.get(w2_path).status() == 404
    expect bo.send(Server.clients.file(ann_id, 2026)) fails e and e.kind is :forbidden
    expect bo.send(Server.answers.mine(2026)).progress == Progress { unanswered: 10 }
  })
}

fn files_of(preparer: TestClient, names: [Str]) -> List<ClientFile> {
  names.map(name => preparer.send(Server.clients.file(id_of(preparer, name))))
}

test "a year starts for everyone whose year before it is closed, and only once" {
  play(() => {
    Season { pat, ann, ann_id } = late_season()
    close_year(pat, invited("ed", year: 2025).1)
    close_year(pat, invited("flo", year: 2027).1)
    others = files_of(pat, ["cy", "di", "ed", "flo"])
    (start_it, since) = (starting_for_all(pat, 2027), checkpoint())
    expect ann.send(start_it) fails e and e.kind is :forbidden
    pat.send(start_it)
    started = files_of(pat, ["ann", "bo"])
    for file in started {
      expect file.client.year == 2027 and file.client.progress == Progress { unanswered: 10 }
    }

    expect pat.send(start_it) fails e and e.code == "changed_elsewhere"
    expect files_of(pat, ["ann", "bo"]) == started
    expect files_of(pat, ["cy", "di", "ed", "flo"]) == others

    pat.send(Server.reminders.send(ann_id, 2027))
    wait(10m)
    mails = since.outgoing_calls("MAIL")
    expect mails.size == 1 and last_as_reply(mails).body.contains("for 2027")
  })
}

test "a year isn't started for more clients than the preparer was told of, or for others" {
  reopens_ann = each(false, true)
  play(() => {
    Season { pat, ann_id, .. } = late_season()
    start_it = starting_for_all(pat, 2027)
    close_year(pat, id_of(pat, "cy"))
    if reopens_ann { pat.send(reopening(pat, ann_id)) }
    expect pat.send(start_it) fails e and e.code == "changed_elsewhere"
    expect pat.send(Server.clients.list()).all(it => it.year == 2026)
  })
}

test "a year starts for all or for none, even if the server crashes or its disk fails" {
  play(() => {
    admin = signed_in("admin")
    for name in ["ann", "bo"] { close_year(admin, invited(name).1) }
    start_it = starting_for_all(admin, 2027)
    _ = simulate(() => admin.post_call(start_it))
    years = admin.send(Server.clients.list()).map(it => it.year)
    expect years == [2026, 2026] or years == [2027, 2027]
  })
}
