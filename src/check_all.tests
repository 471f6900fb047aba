// The call behind "Mark all checked".
import calls { Seen }
import tasks
import server/scenarios { TestClient, anonymous, checkpoint, kill, start, wait }
import ../share/answer { Review }
import ../share/progress { Progress }
import ./clients
import ./main { play }
import ./people
import ./reviews
import ./helpers/accounts { new_client, new_preparer, signed_in }
import ./helpers/changes { Case, Change }
import ./helpers/client_calls { answering, give, own_item, remove_file }
import ./helpers/preparer_calls { checking_all, close_year, deciding, judge, move_on, set_paused }
import ./helpers/season { Season, unchecked_season }

with scenarios

fn Season.progress(self) -> Progress { @file().client.progress }

test "one call checks every waiting answer for good, and sends no mail" {
  play(() => {
    season = unchecked_season()
    (before, since) = (season.file().sheet.applying, checkpoint())
    expect season.pat.send(checking_all(season.pat, season.ann_id)) == 14
    wait(10m)
    expect since.outgoing_calls("MAIL").is_empty()

    kill()
    start([])
    file = season.file()
    expect file.client.progress == Progress { checked: 14 } and file.client.stage == :ready
    expect season.checkers() == List.filled(14, Text("pat"))
    expect file.sheet.applying.map(it => it.answer.value) == before.map(it => it.answer.value)
    expect season.ann.get(season.w2_path()).contains("%PDF-1.7 acme.pdf")
  })
}

test "a call that names a checked, sent back, blank or retired answer leaves it as it is" {
  play(() => {
    season = unchecked_season()
    Season { pat, ann, ann_id } = season
    judge(new_preparer("quinn"), ann_id, "status", :checked)
    judge(pat, ann_id, "rent", :sent_back("With the deposit?"))
    judge(pat, ann_id, "w2", :sent_back("That's last year's."))
    remove_file(ann, "w2", "acme.pdf")
    give(ann, "repairs", "Yes")
    set_paused(season.pat, "moved", true)
    others = ["status", "rent", "w2", "repair-cost", "moved"]
    before = others.map(id => season.saved_answer(id))
    expect pat.send(Server.reviews.check_all(ann_id, 2026, Seen.of(season.file().marks))) == 10
    expect others.map(id => season.saved_answer(id)) == before
    expect season.progress() == Progress { unanswered: 2, sent_back: 1, checked: 11 }
  })
}

test "a request that arrives twice checks each answer once, and doesn't undo an uncheck" {
  play(() => {
    season = unchecked_season()
    Season { pat, ann_id, .. } = season
    call = checking_all(pat, ann_id)
    expect pat.send(call) == 14
    expect pat.send(call) == 0
    expect season.checkers() == List.filled(14, Text("pat"))

    judge(pat, ann_id, "spouse", :waiting)
    expect pat.send(call) == 0 and season.progress() == Progress { to_check: 1, checked: 13 }
  })
}

test "the same request from its client, another client or a visitor is refused" {
  play(() => {
    (season, bo) = (unchecked_season(), new_client("bo"))
    (call, before) = (checking_all(season.pat, season.ann_id), season.file())
    for client in [season.ann, bo] { expect client.send(call) fails e and e.kind is :forbidden }
    expect anonymous().post_call(call).status() == 401
    expect season.file() == before

    signed_in("admin").send(Server.people.set_role(season.ann_id, :preparer))
    expect season.ann.send(call) fails e and e.message == "There's no such client."
  })
}

test "nothing is checked if the client has changed one of the answers since" {
  change = each(Change.all)
  play(() => {
    case = Case(change)
    expect_no_check_after(case.office.pat, case.ann_id, () => case.make_change())
  })
}

test "nor is anything checked if the client has retired one of them, or removed its only file" {
  is_retired = each(true, false)
  play(() => {
    Season { pat, ann, ann_id } = unchecked_season()
    expect_no_check_after(pat, ann_id, () => {
      if is_retired { give(ann, "rental", "No") } else { remove_file(ann, "w2", "acme.pdf") }
    })
  })
}

fn expect_no_check_after(preparer: TestClient, client_id: Str, make_change: fn()) {
  call = checking_all(preparer, client_id)
  make_change()
  before = preparer.send(Server.clients.file(client_id))
  expect preparer.send(call) fails e and e.code == "changed_elsewhere"
  expect preparer.send(Server.clients.file(client_id)) == before
}

test "what a colleague has done since stands, a new answer waits, and the rest are checked" {
  play(() => {
    (season, quinn) = (unchecked_season(), new_preparer("quinn"))
    Season { pat, ann, ann_id } = season
    give(ann, "repairs", "Yes")
    call = checking_all(pat, ann_id)
    give(ann, "repair-cost", "900")
    judge(quinn, ann_id, "status", :checked)
    judge(quinn, ann_id, "rent", :sent_back("With the deposit?"))
    for review in [Review.checked, Review.waiting] { judge(quinn, ann_id, "spouse", review) }
    set_paused(season.pat, "moved", true)
    others = ["repair-cost", "status", "rent", "spouse", "moved"]
    before = others.map(id => season.saved_answer(id))
    expect pat.send(call) == 10
    expect others.map(id => season.saved_answer(id)) == before
    expect season.progress() == Progress { sent_back: 1, to_check: 2, checked: 11 }
  })
}

test "a call for a closed or past year checks nothing, there or in the next" {
  is_past = each(false, true)
  play(() => {
    season = unchecked_season()
    Season { pat, ann, ann_id } = season
    call = checking_all(pat, ann_id)
    if is_past {
      move_on(pat, ann_id)
      give(ann, "status", "Married")
    } else {
      close_year(pat, ann_id)
    }

    expect pat.send(call) fails e
      and e.message == "The tax year 2026 is closed, so nothing was saved."
    expect season.progress().checked == 0
    expect pat.send(Server.clients.file(ann_id, 2026)).client.progress == Progress { to_check: 14 }
  })
}

test "two presses, a note and a change at the same time check nothing twice or unread" {
  play(() => {
    (season, quinn) = (unchecked_season(), new_preparer("quinn"))
    Season { pat, ann, ann_id } = season
    (call, change) = (checking_all(pat, ann_id), answering(own_item(ann, "rent"), "1840"))
    note = deciding(quinn, ann_id, "spouse", :sent_back("Not Samuel?"))
    replies = simulate(only: [], () => {
      tasks.map_index(4, i => match i {
        0 => pat.post_call(call)
        1 => quinn.post_call(call)
        2 => quinn.post_call(note)
        else => ann.post_call(change)
      })
    })

    told = replies[..2].filter(it => it.status() == 200).sum(it => it.int_at(""))
    is_noted = season.saved_answer("spouse").review is :sent_back(_)
    expect is_noted == (replies[2].status() < 300)
    expect told == 0 or told == if is_noted { 13 } else { 14 }
    expect season.checkers().count(it => it is "pat" | "quinn") == told
    expect season.checkers().count(it => it == "") == 14 - told
    expect season.saved_answer("rent").review is :waiting
  })
}

test "all of the checks are saved or none is, even if the server crashes or its disk fails" {
  play(() => {
    season = unchecked_season()
    same_key = season.pat.with_header("idempotency-key", "k1")
    call = checking_all(season.pat, season.ann_id)
    _ = simulate(() => same_key.post_call(call))
    progress = season.progress()
    expect progress == Progress { to_check: 14 } or progress == Progress { checked: 14 }
    expect same_key.send(call) == 14 and season.checkers() == List.filled(14, Text("pat"))
  })
}
