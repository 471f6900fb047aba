import server/scenarios { TestClient, kill, start }
import ./account
import ./main { play }
import ./people
import ./question_details { Details }
import ./questions
import ./helpers/accounts { invited, new_client }
import ./helpers/client_calls { answering, give, own_item, send_reply }
import ./helpers/office { open_office }
import ./helpers/preparer_calls { event_count, judge, rewrite_question, set_paused }
import ./helpers/season { Season, ready_season }

with scenarios

fn asked(client: TestClient) -> Text {
  client.send(Server.answers.mine()).items.map(it => "{it.depth}:{it.question.prompt}").join(" ")
}

test "each client is sent only the questions that apply to them" {
  play(() => {
    (office, ann, bo) = (open_office(), new_client("ann"), new_client("bo"))
    give(ann, office.rental, "Yes")
    give(ann, office.let_out, "Yes")
    expect asked(ann) == "0:Own a rental? 1:Let it out? 2:Rent received? 2:The lease 0:Any gifts?"
    expect asked(bo) == "0:Own a rental? 0:Any gifts?"
  })
}

test "a retired answer is kept through a restart, and can't be changed from an old screen" {
  play(() => {
    (office, ann) = (open_office(), new_client("ann"))
    for id in [office.rental, office.let_out] { give(ann, id, "Yes") }
    give(ann, office.rent, "$18400")
    old_screen = own_item(ann, office.rent)
    give(ann, office.rental, "No")
    expect ann.send(answering(old_screen, "1")) fails e and e.message.contains("no longer applies")
    checklist = ann.send(Server.answers.mine())
    expect checklist.retired_count == 2
      and checklist.progress == Progress { unanswered: 1, to_check: 1 }

    kill()
    start([])
    give(ann, office.rental, "Yes")
    expect entry_for(own_item(ann, office.rent).answer.value) == "18,400.00"
  })
}

test "an answer from an old screen doesn't replace a newer one, or answer a reworded question" {
  play(() => {
    (office, ann) = (open_office(), new_client("ann"))
    (rental, gifts) = (own_item(ann, office.rental), own_item(ann, office.gifts))
    give(ann, office.rental, "Yes")
    expect ann.send(answering(rental, "No")) fails e and e.code == "changed_elsewhere"
    office.rewrite(office.gifts, it => { it.prompt = "Any tips?" })
    expect ann.send(answering(gifts, "No")) fails e and e.message.contains("changed that question")
  })
}

test "a preparer can't answer" {
  play(() => {
    (office, ann) = (open_office(), new_client("ann"))
    expect office.pat.send(answering(own_item(ann, office.gifts), "No")) fails e
      and e.kind is :forbidden
  })
}

test "an answer is saved once, even if the server crashes or its disk fails" {
  play(() => {
    (office, ann) = (open_office(), new_client("ann"))
    (same_key, call) =
      (ann.with_header("idempotency-key", "k1"), answering(own_item(ann, office.gifts), "No"))
    _ = simulate(() => same_key.post_call(call))
    _ = same_key.send(call)
    expect event_count(office.pat, "ann", office.gifts) == 1
  })
}

test "no edit to a question strands an answer" {
  play(() => {
    (office, ann) = (open_office(), new_client("ann"))
    give(ann, office.gifts, "No")
    expect office.rewrite(office.gifts, it => { it.kind = :amount }) fails e and e.field == "kind"
    expect office.rewrite(office.gifts, it => {
      (it.kind, it.choices) = (:choice, "Yes\nMaybe")
    }) fails e and e.message == "A client has answered “No”, so that has to stay a choice."

    expect office.pat.send(Server.questions.delete(office.question(office.gifts))) fails e
      and e.message.contains("Pause it instead")
    office.rewrite(office.gifts, it => { (it.kind, it.choices) = (:choice, "Yes\nNo\nMaybe") })
  })
}

test "pausing a question retires its whole branch, until it's asked again" {
  play(() => {
    (office, ann) = (open_office(), new_client("ann"))
    give(ann, office.rental, "Yes")
    set_paused(office.pat, office.rental, true)
    office.rewrite(office.rental, it => { it.help = "A room counts." })
    expect asked(ann) == "0:Any gifts?"
    set_paused(office.pat, office.rental, false)
    expect asked(ann) == "0:Own a rental? 1:Let it out? 0:Any gifts?"
  })
}

test "a date outside the years 1900 to 2100 is refused, and the earlier one stays checked" {
  play(() => {
    (office, (ann, ann_id)) = (open_office(), invited("ann"))
    id = office.pat.send(Server.questions.add(Details { prompt: "When?", kind: :date }))
    give(ann, id, "2026-06-01")
    judge(office.pat, ann_id, id, :checked)
    checked = own_item(ann, id)
    refused: [Entry] = ["0026-06-01", "1899-12-31", "2101-01-01", "20266-06-01"]
    for day in refused {
      expect give(ann, id, day) fails e and e.message.contains("1900 to 2100")
      expect own_item(ann, id) == checked
    }

    accepted: [Entry] = ["1900-01-01", "2100-12-31"]
    for day in accepted {
      give(ann, id, day)
      expect entry_for(own_item(ann, id).answer.value) == day
    }
  })
}

test "text that shows nothing is refused as an empty answer is, and the earlier one stays checked" {
  play(() => {
    ann = ready_season().ann
    checked = own_item(ann, "spouse")
    refused: [Entry] = ["", "\u{200b}", "\u{0}", "\u{200b} \u{0}"]
    for text in refused {
      expect give(ann, "spouse", text) fails e and e.message == "Write an answer first."
      expect own_item(ann, "spouse") == checked
    }

    give(ann, "spouse", "李")
    expect entry_for(own_item(ann, "spouse").answer.value) == "李"
  })
}

test "nor is such text taken as a note, a reply, a question, a choice or a name" {
  play(() => {
    season = ready_season()
    Season { pat, ann, ann_id } = season
    judge(pat, ann_id, "rent", :sent_back("With the deposit?"))
    before = season.file()
    expect send_reply(ann, "rent", "\u{0}") fails e and e.kind is :invalid
    expect judge(pat, ann_id, "spouse", :sent_back("\u{0}")) fails e and e.kind is :invalid
    expect rewrite_question(pat, "rent", it => { it.prompt = "\u{0}" }) fails e
      and e.kind is :invalid
    one_choice = Details { prompt: "Which?", kind: :choice, choices: "Cash\n\u{0}" }
    expect pat.send(Server.questions.add(one_choice)) fails e and e.field == "choices"
    expect ann.send(Server.account.rename(Edit.of("ann", "\u{0}"))) fails e and e.kind is :invalid
    expect pat.send(Server.people.invite("\u{0}", "bo@example.com", :client)) fails e
      and e.kind is :invalid
    expect season.file() == before
  })
}
