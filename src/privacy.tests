// Each test plays a scene twice, changing only a secret, and fails if any route then sends an
// outsider something different.
import server/scenarios { Reply, TestClient, anonymous }
import server/two_worlds
import ../share/answer { Review }
import ../share/question { Prompt }
import ./main { play }
import ./question_details { Details }
import ./questions
import ./helpers/accounts { invited, new_preparer }
import ./helpers/client_calls { answering, give, own_item, pdf, send_reply, upload }
import ./helpers/office { Office, landlord, open_office, use_every_feature }
import ./helpers/preparer_calls { closing_now, deciding, judge, set_paused, starting_next }

with scenarios

test "a client can't tell which of another's branches are open" {
  set_time_limit(5m)
  two_worlds.run(play, worlds => {
    office = open_office()
    ((ann, _), (bo, bo_id)) = (landlord(office, "ann"), invited("bo"))
    retiring = answering(own_item(ann, office.rental), "No")
    _ = worlds.secretly(owner: ann, outsiders: [bo, anonymous()], () => ann.post_call(retiring))
    use_every_feature(office.pat, bo, bo_id, "bo")
  })
}

test "a client can't tell that another has a file, even by asking for it" {
  set_time_limit(5m)
  two_worlds.run(play, worlds => {
    office = open_office()
    ((ann, ann_id), (bo, bo_id)) = (landlord(office, "ann"), invited("bo"))

    // A server's first upload ever takes a few milliseconds longer, which shows in that file's id.
    upload(landlord(office, "cy").0, office.lease, "first.pdf")
    anns = worlds.secretly(owner: ann, outsiders: [bo, anonymous()], () => {
      upload(ann, office.lease, "lease.pdf")
      ann.post_call(Server.answers.mine())
    })

    use_every_feature(office.pat, bo, bo_id, "bo")
    file_id = anns.text_at("items.3.answer.value.files.0.id")
    _ = bo.get("/files/{ann_id}/{file_id}")
    _ = bo.post_call(Server.documents.remove(2026, office.question(office.lease), file_id))
    upload(bo, office.lease, "lease.pdf")
  })
}

test "a client can't tell whether another's answer was checked or sent back" {
  set_time_limit(5m)
  two_worlds.run(play, worlds => {
    office = open_office()
    ((ann, ann_id), (bo, bo_id)) = (landlord(office, "ann"), invited("bo"))
    check = deciding(office.pat, ann_id, office.let_out, :checked)
    note = deciding(office.pat, ann_id, office.let_out, :sent_back("To your brother?"))
    _ = worlds.secretly_either(
      owner: ann,
      outsiders: [bo, anonymous()],
      () => office.pat.post_call(note),
      () => office.pat.post_call(check),
    )

    use_every_feature(office.pat, bo, bo_id, "bo")
  })
}

test "a client can't tell that there's a question which doesn't apply to them" {
  set_time_limit(5m)
  two_worlds.run(play, worlds => {
    (office, (bo, bo_id)) = (open_office(), invited("bo"))
    details = Details {
      prompt: "The receipts",
      kind: :document,
      parent_id: office.gifts,
      opens_on: ["Yes"],
    }

    added = worlds.secretly(
      owner: office.pat,
      outsiders: [bo, anonymous()],
      () => office.pat.post_call(Server.questions.add(details)),
    )

    use_every_feature(office.pat, bo, bo_id, "bo")
    pry(bo, details.to_question(added.text_at("")), 0, :waiting)
  })
}

test "a client can't tell how a retired question is worded now, or how their answer was judged" {
  set_time_limit(5m)
  two_worlds.run(play, worlds => {
    (office, (bo, bo_id)) = (open_office(), invited("bo"))
    give(bo, office.gifts, "No")
    gifts = Question { ..office.question(office.gifts).value, is_paused: true }
    _ = worlds.secretly_either(
      owner: office.pat,
      outsiders: [bo, anonymous()],
      () => retire_gifts(office, bo_id, :checked, "Any gifts?"),
      () => retire_gifts(office, bo_id, :sent_back("I doubt it."), "Any tips?"),
    )

    use_every_feature(office.pat, bo, bo_id, "bo")
    pry(bo, gifts, 1, :checked)
  })
}

test "a client can't tell what a note said once it has been taken back" {
  set_time_limit(5m)
  replies_later = each(false, true)
  two_worlds.run(play, worlds => {
    (office, (bo, bo_id)) = (open_office(), invited("bo"))
    give(bo, office.gifts, "No")
    _ = worlds.secretly_either(
      owner: office.pat,
      outsiders: [bo, anonymous()],
      () => write_and_take_back(office, bo_id, "Ann gave more than that."),
      () => write_and_take_back(office, bo_id, "Sure?"),
    )

    // Nor does it come along with a later note, and their reply to that.
    if replies_later {
      judge(office.pat, bo_id, office.gifts, :sent_back("No clothes?"))
      send_reply(bo, office.gifts, "None.")
    }

    use_every_feature(office.pat, bo, bo_id, "bo")
    pry(bo, office.question(office.gifts).value, 1, :sent_back("Ann gave more than that."))
  })
}

test "a client can't tell from a past year how a retired answer was judged, or who closed it" {
  set_time_limit(5m)
  two_worlds.run(play, worlds => {
    (office, (bo, bo_id), sam) = (open_office(), invited("bo"), new_preparer("sam"))
    give(bo, office.gifts, "No")
    _ = worlds.secretly_either(
      owner: office.pat,
      outsiders: [bo, anonymous()],
      () => retire_and_close(office, office.pat, bo_id, :checked, "Any gifts?"),
      () => retire_and_close(office, sam, bo_id, :sent_back("I doubt it."), "Any tips?"),
    )

    _ = bo.send(Server.answers.mine())
    office.pat.send(starting_next(office.pat, bo_id))
    set_paused(office.pat, office.gifts, false)
    office.rewrite(office.gifts, it => { it.prompt = "Any presents?" })
    _ = bo.send(Server.answers.mine(2026))
    use_every_feature(office.pat, bo, bo_id, "bo")
  })
}

fn retire_and_close(
  office: Office,
  closer: TestClient,
  client_id: Str,
  review: Review,
  prompt: Prompt,
) -> Reply {
  _ = retire_gifts(office, client_id, review, prompt)
  closer.post_call(closing_now(closer, client_id))
}

fn write_and_take_back(office: Office, client_id: Str, note: Note) -> Reply {
  judge(office.pat, client_id, office.gifts, :sent_back(note))
  office.pat.post_call(deciding(office.pat, client_id, office.gifts, :waiting))
}

fn retire_gifts(office: Office, client_id: Str, review: Review, prompt: Prompt) -> Reply {
  judge(office.pat, client_id, office.gifts, review)
  office.rewrite(office.gifts, it => { it.prompt = prompt })
  office.pat.post_call(Server.questions.set_paused(office.question(office.gifts), true))
}

// Sends the calls that could give a question away, with guesses that are right in the first world.
fn pry(client: TestClient, question: Question, revision: Int, review: Review) {
  version = Version { question_id: question.id, revision, review }
  _ = client.post_call(Server.answers.save(2026, Seen.of(question), Edit<Entry>.of("", "Yes")))
  _ = client.post_call(Server.reviews.reply(2026, Seen.of(version), "Why?"))
  _ = client.post_call(Server.documents.add(2026, question, pdf("guess.pdf")))
  _ = client.post_call(Server.documents.remove(2026, Seen.of(question), "guess"))
  _ = client.post_call(Server.questions.delete(Seen.of(question)))
  _ = client.post_call(Server.questions.add_standard())
}
