import tasks
import server/scenarios { TestClient }
import ../share/entry { Entry, entry_for }
import ../share/progress { Progress }
import ../share/question { Kind }
import ./answers
import ./main { play }
import ./people
import ./question_details { Details }
import ./questions
import ./helpers/accounts { invited, new_preparer, signed_in }
import ./helpers/client_calls { answering, give, own_item, upload }
import ./helpers/office { open_office }
import ./helpers/preparer_calls { deciding, judge }

with scenarios

fn only_progress(preparer: TestClient) -> Progress {
  [client] = preparer.send(Server.clients.list()) else panic("there should be one client")
  client.progress
}

test "a client is ready once all is checked, and until there's a new question" {
  play(() => {
    (office, (ann, ann_id)) = (open_office(), invited("ann"))
    for id in [office.rental, office.gifts] {
      give(ann, id, "No")
      expect only_progress(office.pat).stage() == :to_check
      judge(office.pat, ann_id, id, :checked)
    }

    expect only_progress(office.pat).stage() == :ready
    _ = office.pat.send(Server.questions.add(Details { prompt: "Did you move?" }))
    expect only_progress(office.pat) == Progress { unanswered: 1, checked: 2 }
  })
}

test "a check from an old screen is refused, even if the answer was changed back" {
  play(() => {
    (office, (ann, ann_id)) = (open_office(), invited("ann"))
    ids = [office.rental, office.let_out, office.gifts]
    for id in ids { give(ann, id, "Yes") }
    checks = ids.map(id => deciding(office.pat, ann_id, id, :checked))
    give(ann, office.rental, "No")
    give(ann, office.rental, "Yes")
    for check in checks[..2] {
      expect office.pat.send(check) fails e and e.message.contains("The client has changed this")
    }

    office.pat.send(checks[2])
  })
}

test "whichever of a check and a change comes first, the new answer isn't checked" {
  play(() => {
    (office, (ann, ann_id)) = (open_office(), invited("ann"))
    give(ann, office.gifts, "No")
    check = deciding(office.pat, ann_id, office.gifts, :checked)
    change = answering(own_item(ann, office.gifts), "Yes")
    simulate(only: [], () => {
      _ = tasks.map_index(2, i => if i == 0 {
        office.pat.post_call(check)
      } else {
        ann.post_call(change)
      })
    })

    answer = own_item(ann, office.gifts).answer
    expect answer.value is some(:option("Yes")) and answer.review is :waiting
  })
}

test "a check doesn't undo a colleague's note unseen" {
  play(() => {
    (office, (ann, ann_id), sam) = (open_office(), invited("ann"), new_preparer("sam"))
    give(ann, office.gifts, "No")
    check = deciding(office.pat, ann_id, office.gifts, :checked)
    judge(sam, ann_id, office.gifts, :sent_back("You had some last year."))
    expect office.pat.send(check) fails e and e.message.contains("Someone has reviewed")
  })
}

test "an answer that's sent back is owed until the client replies to the latest note" {
  play(() => {
    (office, (ann, ann_id)) = (open_office(), invited("ann"))
    give(ann, office.gifts, "No")
    judge(office.pat, ann_id, office.gifts, :sent_back("Sure?"))
    first = Seen.of(own_item(ann, office.gifts).answer.version(office.gifts))
    judge(office.pat, ann_id, office.gifts, :sent_back("Not even clothes?"))
    expect ann.send(Server.reviews.reply(2026, first, "Yes.")) fails e
      and e.code == "changed_elsewhere"
    expect only_progress(office.pat) == Progress { unanswered: 1, sent_back: 1 }

    latest = Seen.of(own_item(ann, office.gifts).answer.version(office.gifts))
    ann.send(Server.reviews.reply(2026, latest, "None at all."))
    expect only_progress(office.pat) == Progress { unanswered: 1, to_check: 1 }
  })
}

// What a client first answers to each kind of question, and what they correct it to.
table entries(kind: Kind) -> (Entry, Entry) {
  :yes_no   => ("No", "Yes")
  :choice   => ("Cash", "Check")
  :text     => ("Sam Lee", "Samuel Lee")
  :amount   => ("18,400.00", "19,000.00")
  :date     => ("2026-06-01", "2026-07-01")
  :document => ("It's lost", "It's in the mail")
}

test "a new answer of any kind returns one that was sent back, and is no longer owed" {
  kind = each(Kind.all)
  is_file = kind is :document and each(false, true)
  play(() => {
    (admin, (ann, ann_id), (first, second)) = (signed_in("admin"), invited("ann"), entries(kind))
    id = admin.send(Server.questions.add(Details { prompt: "Well?", kind, choices: "Cash\nCheck" }))
    give(ann, id, first)
    judge(admin, ann_id, id, :sent_back("Are you sure?"))
    give(ann, id, first)
    expect only_progress(admin) == Progress { sent_back: 1 }

    if is_file { upload(ann, id, "found.pdf") } else { give(ann, id, second) }
    answer = own_item(ann, id).answer
    expect answer.review is :waiting and (is_file or entry_for(answer.value) == second)
    expect only_progress(admin) == Progress { to_check: 1 }
    expect not ann.post_call(Server.answers.mine()).contains("Are you sure?")
  })
}

test "a note that's taken back is no longer sent to the client" {
  play(() => {
    (office, (ann, ann_id)) = (open_office(), invited("ann"))
    give(ann, office.gifts, "No")
    judge(office.pat, ann_id, office.gifts, :sent_back("Bo, you gave $9,000 last year."))
    expect ann.post_call(Server.answers.mine()).contains("$9,000")
    judge(office.pat, ann_id, office.gifts, :waiting)
    expect not ann.post_call(Server.answers.mine()).contains("$9,000")
    expect office.pat.post_call(Server.clients.file(ann_id)).contains("$9,000")
  })
}

test "nobody checks a blank, or their own answer, even once they're a preparer" {
  play(() => {
    (office, (ann, ann_id)) = (open_office(), invited("ann"))
    expect judge(office.pat, ann_id, office.gifts, :checked) fails e
      and e.message.contains("hasn't been answered")
    give(ann, office.gifts, "No")
    check = deciding(office.pat, ann_id, office.gifts, :checked)
    expect ann.send(check) fails e and e.kind is :forbidden
    signed_in("admin").send(Server.people.set_role(ann_id, :preparer))
    expect ann.send(check) fails e and e.message == "There's no such client."
  })
}

test "the list leaves out preparers, and clients who have left" {
  play(() => {
    (office, _, (_, bo_id)) = (open_office(), invited("ann"), invited("bo"))
    office.pat.send(Server.people.set_disabled(bo_id, true))
    expect office.pat.send(Server.clients.list()).map(it => it.name) == ["ann"]
  })
}
