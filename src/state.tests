// These tests break each rule in `State.rules` on purpose. The mutations never do, so nothing else
// would notice if a rule were weakened or removed.
import time
import server/attachments
import ../share/answer { Answer, Attachment, Event, Review, Value }
import ../share/question { Kind, Question }
import ./folder_rules
import ./closing { Stamp }
import ./helpers/samples { checked_folder, mark, pick, rental_checklist, yes_no }

// All of Ann's answers are checked but "gifts", which is waiting, and "fees", which was sent back.
fn anns_folder() -> Folder {
  var folder = checked_folder()
  mark(edit folder, "gifts", :waiting)
  mark(edit folder, "fees", :sent_back("How much?"))
  folder
}

fn file_of(owner: Str, contents: Str = "") -> Private<SavedFile> {
  file = attachments.fake_file(contents)
  Private(owner, SavedFile { file, name: "lease.pdf", media_type: "application/pdf" })
}

// Returns the rule that stops `user_id` from making this edit, if any. Pat is the only preparer.
fn refusal(user_id: Str, make_edit: fn(edit State)) -> Text? {
  refusal_from(open_year(), user_id, make_edit)
}

fn open_year() -> State {
  var db = State { checklist: rental_checklist() }
  db.folders.put(("ann", 2026), Private("ann", anns_folder()))
  db.files.put(("ann", 2026, "lease"), file_of("ann"))
  db
}

fn closed_year() -> State {
  var db = open_year()
  db.closings.put(("ann", 2026), closing_with(db.checklist))
  db
}

fn closing_with(checklist: Checklist, id: Str = "first") -> Closing {
  Closing { stamp: Stamp { id, preparer: "Pat", at: Moment.epoch() }, checklist }
}

fn refusal_from(before: State, user_id: Str, make_edit: fn(edit State)) -> Text? {
  role = if user_id == "pat" { Role.preparer } else { Role.client }
  var after = copy before, tx = saved_state.fake_tx(user_id, Moment.epoch(), role.rank())
  make_edit(edit after)
  saved_state.run_rules(before, after, edit tx)
  tx.broken_rule.map(rule => "{rule.text()}")
}

fn folder_refusal(user_id: Str, make_edit: fn(edit Folder)) -> Text? {
  var folder = anns_folder()
  make_edit(edit folder)
  refusal(user_id, db => db.folders.put(("ann", 2026), Private("ann", folder)))
}

fn tamper(edit folder: Folder, id: Str, make_edit: fn(edit Answer)) {
  var answer = folder.answer(id)
  make_edit(edit answer)
  folder.answers[id] = answer
}

fn only_question(kind: Kind) -> Checklist {
  Checklist { questions: [Question { ..yes_no("w2"), kind }] }
}

fn answer_of(option: Str) -> Answer { Answer { value: Value.option(option), revision: 9 } }

test "only a preparer can set someone else's name" {
  expect refusal(each("ann", "pat"), db => db.names.put("ann", "Ann")) is none
  expect refusal("bo", db => db.names.put("ann", "Ann")) is not none
}

test "only a preparer can change the questions" {
  shorter = Checklist { questions: rental_checklist().questions.filter(it => it.id != "sold") }
  expect refusal("pat", db => { db.checklist = shorter }) is none
  expect refusal("ann", db => { db.checklist = shorter }) is not none
}

test "only a preparer sets a client's first year, and only once" {
  years = Years { first: 2027, current: 2027 }
  expect refusal("pat", db => db.years.put("bo", years)) is none
  expect refusal("bo", db => db.years.put("bo", years)) is not none
  expect refusal("pat", db => db.years.put("ann", years)) is not none
}

test "nothing is saved for a year that the client isn't in" {
  var folder = Folder {}
  pick(edit folder, "gifts", "No")
  year = Year(each(2025, 2027))
  expect refusal("ann", db => db.put_folder("ann", year, folder))
    == "only an open year's answers change"
  expect refusal("ann", db => db.files.put(("ann", year, "new"), file_of("ann")))
    == "only an open year's files change"
}

const closing_rule = "only a preparer closes or reopens a year, and only the current one"

test "only a preparer closes or reopens a year, and only the current one" {
  record = closing_with(rental_checklist())
  expect refusal("pat", db => db.closings.put(("ann", 2026), record)) is none
  expect refusal("ann", db => db.closings.put(("ann", 2026), record)) == closing_rule
  expect refusal("pat", db => db.closings.put(("ann", 2027), record)) == closing_rule
  expect refusal_from(closed_year(), "pat", db => db.closings.remove(("ann", 2026))) is none
  expect refusal_from(closed_year(), "ann", db => db.closings.remove(("ann", 2026))) == closing_rule
}

fn move_ann_to(edit db: State, current: Year) {
  db.years.put("ann", Years { first: 2026, current })
}

test "a client leaves a year only once it's closed, and only for the next" {
  expect refusal_from(closed_year(), "pat", db => move_ann_to(edit db, 2027)) is none
  expect refusal_from(closed_year(), "ann", db => move_ann_to(edit db, 2027)) is not none
  expect refusal_from(closed_year(), "pat", db => move_ann_to(edit db, 2028)) is not none
  expect refusal_from(closed_year(), "pat", db => db.years.put("ann", Years {
    first: 2025,
    current: 2025,
  })) is not none

  expect refusal("pat", db => move_ann_to(edit db, 2027)) is not none
}

test "a past year never changes, and blocks no edit to the questions" {
  var past = closed_year(), answered = anns_folder()
  move_ann_to(edit past, 2027)
  pick(edit answered, "gifts", "No")
  expect refusal_from(past, "pat", db => db.closings.remove(("ann", 2026))) == closing_rule
  expect refusal_from(past, "pat", db => move_ann_to(edit db, 2026)) is not none
  expect refusal_from(past, "pat", db => db.years.remove("ann")) is not none
  expect refusal_from(past, "ann", db => db.put_folder("ann", 2026, answered)) is not none
  expect refusal_from(past, "ann", db => db.files.remove(("ann", 2026, "lease"))) is not none

  recast = Checklist { questions: [Question { ..yes_no("gifts"), kind: :amount, options: [] }] }
  expect refusal_from(past, "pat", db => { db.checklist = recast }) is none
  expect refusal_from(closed_year(), "pat", db => { db.checklist = recast }) is not none
}

test "no check is carried into a new year" {
  var past = closed_year()
  move_ann_to(edit past, 2027)
  carried = Folder { ..anns_folder(), year: 2027 }
  expect refusal_from(past, each("ann", "pat"), db => db.put_folder("ann", 2027, carried))
    is not none
}

test "last year's checks can't be moved onto the same answers this year" {
  var past = closed_year(), same_again = Folder { year: 2027 }
  move_ann_to(edit past, 2027)
  for id in ["rental", "let", "agent", "fees", "gifts"] { pick(edit same_again, id, "Yes") }
  past.put_folder("ann", 2027, same_again)

  // This makes no new row, so the claims in src/main.stet don't stop it.
  last_years = past.folders.get(("ann", 2026)) else panic("closed_year saves it")
  expect refusal_from(past, "pat", db => db.folders.put(("ann", 2027), last_years))
    == "answers stay in the year that they were given for"
}

test "a closed year keeps the questions that it had, and who closed it" {
  rule = "a closed year keeps the questions that it had"
  expect refusal("pat", db => db.closings.put(("ann", 2026), closing_with(Checklist {}))) == rule
  other = closing_with(rental_checklist(), "second")
  expect refusal_from(closed_year(), "pat", db => db.closings.put(("ann", 2026), other)) == rule
}

test "a closed year's answers and files don't change, even as it's closed or reopened" {
  var answered = anns_folder(), checked = anns_folder()
  pick(edit answered, "gifts", "No")
  mark(edit checked, "gifts", :checked)
  rule = "only an open year's answers change"
  expect refusal_from(closed_year(), "ann", db => db.put_folder("ann", 2026, answered)) == rule
  expect refusal_from(closed_year(), "pat", db => db.put_folder("ann", 2026, checked)) == rule
  expect refusal_from(closed_year(), "ann", db => db.files.remove(("ann", 2026, "lease")))
    == "only an open year's files change"

  for (before, after) in [(open_year(), closed_year()), (closed_year(), open_year())] {
    expect refusal_from(before, "pat", db => {
      db.closings = copy after.closings
      db.put_folder("ann", 2026, checked)
    }) == rule
  }
}

test "a client's answers stay theirs, and none is thrown away" {
  user_id = each("ann", "pat")
  expect refusal(user_id, db => db.folders.remove(("ann", 2026)))
    == "a client's answers stay theirs"
  expect refusal(user_id, db => db.folders.put(("ann", 2026), Private("bo", anns_folder())))
    == "a client's answers stay theirs"
  expect folder_refusal(user_id, it => it.answers.retain((id, _) => id != "fees"))
    == "no answer is thrown away"
}

test "only a client can change their answers" {
  expect folder_refusal("ann", it => pick(edit it, "rental", "No")) is none
  expect folder_refusal(each("bo", "pat"), it => pick(edit it, "rental", "No"))
    == "only a client can change their answers"
  expect folder_refusal("bo", it => mark(edit it, "rental", :waiting)) is not none
}

test "only a preparer can check or send back, and never their own answer" {
  rule = "only a preparer can check or send back, and never their own answer"
  expect folder_refusal("pat", it => mark(edit it, "gifts", :checked)) is none
  expect folder_refusal("ann", it => mark(edit it, "gifts", :checked)) == rule
  expect refusal("pat", db => db.folders.put(("pat", 2026), Private("pat", checked_folder())))
    == rule
}

test "a retired answer can't be changed" {
  expect folder_refusal("ann", it => { it.answers["sold"] = answer_of("No") })
    == "a retired answer can't be changed or checked"
}

test "a retired answer can't be checked or sent back" {
  var before = anns_folder()
  pick(edit before, "rental", "No")
  review: Review = each(:checked, :sent_back("Sure?"))
  var after = copy before
  tamper(edit after, "agent", it => { it.review = review })
  expect folder_rules.broken_rule(rental_checklist(), :preparer, before, after)
    == "a retired answer can't be changed or checked"
}

test "a change clears every check beneath it, and no other" {
  expect folder_refusal("ann", it => { it.answers["agent"] = answer_of("No") })
    == "a change clears every check on it and beneath it"
  expect folder_refusal("ann", it => { it.answers["agent"] = answer_of("Yes") })
    == "a change clears no other check"
}

test "no change lowers a revision, even that of an answer with no check" {
  (user_id, id) = (each("ann", "pat"), each("gifts", "fees"))
  expect folder_refusal(user_id, folder => tamper(edit folder, id, it => { it.revision -= 1 }))
    == "a revision never goes down"
}

const note_rule = "a client can only deal with a note by changing that answer or replying"

test "a client's change drops no note on another answer, beneath it or elsewhere" {
  id = each("gifts", "agent")
  expect folder_refusal("ann", it => pick(edit it, id, "No")) is none
  expect folder_refusal("ann", folder => {
    pick(edit folder, id, "No")
    tamper(edit folder, "fees", it => { it.review = :waiting })
  }) == note_rule
}

test "a note goes with a new answer, with a reply that raises the revision, or if it's taken back" {
  expect folder_refusal("ann", it => pick(edit it, "fees", "No")) is none
  expect folder_refusal("pat", it => mark(edit it, "fees", :waiting)) is none
  var replied = anns_folder()
  replied.reply(rental_checklist(), "fees", "Not much.", Moment.epoch())
  expect refusal("ann", db => db.put_folder("ann", 2026, replied)) is none
  tamper(edit replied, "fees", it => { it.revision -= 1 })
  expect refusal("ann", db => db.put_folder("ann", 2026, replied)) == note_rule
}

test "a note stays word for word when files are removed, and a blank takes no reply" {
  checklist = only_question(:document)
  files = ["acme", "old"].map(id => Attachment { id, name: id, size: 1 })
  sent_back = Answer { value: Value.files(files), review: :sent_back("Wrong year") }
  left = each(some(Value.files([files[0]])), none)
  removed = Answer { ..sent_back, value: left, revision: 1 }
  expect clients_refusal(checklist, sent_back, removed) is none

  review: Review = each(:waiting, :sent_back("Fine"))
  expect clients_refusal(checklist, sent_back, Answer { ..removed, review }) is not none

  reply = Event { at: Moment.epoch(), what: :replied("It's right.") }
  replied = Answer { value: left, revision: 2, history: [reply] }
  expect (clients_refusal(checklist, removed, replied) == note_rule) == (left is none)
}

test "words that a file replaces are kept, whatever then happens to the files" {
  (checklist, rule) = (only_question(:document), "words that a file replaces are kept")
  written = Answer { value: Value.text("Paid in cash") }
  files = Value.files([Attachment { id: "acme", name: "acme", size: 1 }])
  filed = Answer { value: files, revision: 1, replaced_words: "Paid in cash" }
  removed = Answer { ..filed, value: none, revision: 2 }
  (before, after) = each((written, filed), (filed, removed))
  expect clients_refusal(checklist, before, after) is none
  replaced_words = each(none, some(Text("Paid by check")))
  expect clients_refusal(checklist, before, Answer { ..after, replaced_words }) == rule
}

fn clients_refusal(checklist: Checklist, before: Answer, after: Answer) -> Literal? {
  var was = Folder {}, now = Folder {}
  was.answers["w2"] = before
  now.answers["w2"] = after
  folder_rules.broken_rule(checklist, :client, was, now)
}

test "a changed answer doesn't stay sent back" {
  expect folder_refusal("ann", folder => {
    pick(edit folder, "fees", "No")
    tamper(edit folder, "fees", it => { it.review = :sent_back("How much?") })
  }) == "a changed answer goes back to the preparer"
}

test "a change raises the revision of every answer on its branch, checked or not" {
  id = each("let", "agent", "fees")
  expect folder_refusal("ann", folder => {
    pick(edit folder, "let", "No")
    tamper(edit folder, id, it => { it.revision -= 1 })
  }) == "a change clears every check on it and beneath it"
}

test "only a client can add or remove their files" {
  (rule, other) = ("only a client can add or remove their files", each("bo", "pat", ""))
  expect refusal("ann", db => db.files.put(("ann", 2026, "new"), file_of("ann"))) is none
  expect refusal("ann", db => db.files.remove(("ann", 2026, "lease"))) is none
  expect refusal(other, db => db.files.put(("ann", 2026, "new"), file_of("ann"))) == rule
  expect refusal(other, db => db.files.put(("ann", 2026, "new"), file_of(other))) == rule
  expect refusal(other, db => db.files.remove(("ann", 2026, "lease"))) == rule
  expect refusal("ann", db => db.files.put(("ann", 2026, "new"), file_of(other))) == rule
}

test "a year has at most 300 files, whatever a past year has" {
  var db = closed_year()
  move_ann_to(edit db, 2027)
  for page in 1..max_files { db.files.put(("ann", 2027, "{page}"), file_of("ann")) }
  expect refusal_from(db, "ann", it => it.files.put(("ann", 2027, "last"), file_of("ann"))) is none
  db.files.put(("ann", 2027, "last"), file_of("ann"))
  expect refusal_from(db, "ann", it => it.files.put(("ann", 2027, "extra"), file_of("ann")))
    == "a year's files stay within their limits"
}

test "a saved file is never replaced" {
  expect refusal("ann", db => db.files.put(("ann", 2026, "lease"), file_of("ann", "another lease")))
    == "a saved file is never replaced"
}

test "every answer fits its question" {
  rule = "every answer fits its question"
  shorter = Checklist { questions: rental_checklist().questions.filter(it => it.id != "gifts") }
  expect refusal("pat", db => { db.checklist = shorter }) == rule
  expect folder_refusal("ann", it => pick(edit it, "gifts", "Maybe")) == rule
}

test "an answered question asks for the same kind of thing" {
  (first, second) = each((Kind.text, Kind.document), (Kind.document, Kind.text))
  value = each(some(Value.text("About 9,000")), none)
  var folder = Folder {}
  folder.answers["w2"] = Answer { value }
  var before = State { checklist: only_question(first) }
  before.folders.put(("ann", 2026), Private("ann", folder))

  var after = copy before, tx = saved_state.fake_tx("pat", Moment.epoch(), Role.preparer.rank())
  after.checklist = only_question(second)
  saved_state.run_rules(before, after, edit tx)
  expect (tx.broken_rule is none) == (value is none)
}

test "a new date is in the years 1900 to 2100, and one that's already saved blocks nothing" {
  (user_id, year) =
    each(("pat", 26), ("ann", 27), ("ann", 1899), ("ann", 1900), ("ann", 2100), ("ann", 2101))
  role = if user_id == "pat" { Role.preparer } else { Role.client }
  review = if user_id == "pat" { Review.checked } else { Review.waiting }
  var tx = saved_state.fake_tx(user_id, Moment.epoch(), role.rank())
  saved_state.run_rules(
    with_date(26, Answer {}),
    with_date(year, Answer { revision: 1, review }),
    edit tx,
  )
  expect (tx.broken_rule is none) == (year is 26 | 1900 | 2100)
}

fn with_date(year: Int, answer: Answer) -> State {
  day = time.Date.parse("{year.zero_pad(4)}-06-01") else panic("that's a date")
  var folder = Folder {}, db = State { checklist: only_question(:date) }
  folder.answers["w2"] = Answer { ..answer, value: Value.date(day) }
  db.folders.put(("ann", 2026), Private("ann", folder))
  db
}
