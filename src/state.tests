// These tests break each rule in `State.rules` on purpose. The mutations never do, so nothing else
// would notice if a rule were weakened or removed.
import ../share/answer { Answer, Value }
import ./checklist { rental_checklist }
import ./folder { checked_folder, mark, pick }

// All of Ann's answers are checked but "gifts".
fn anns_folder() -> Folder {
  var folder = checked_folder()
  mark(edit folder, "gifts", :waiting)
  folder
}

// Returns the rule that stops `user_id` from making this edit, if any. Pat is the only preparer.
fn refusal(user_id: Str, make_edit: fn(edit State)) -> Text? {
  var before = State { checklist: rental_checklist() }
  before.folders.put("ann", Private("ann", anns_folder()))
  role = if user_id == "pat" { Role.preparer } else { Role.client }
  var after = copy before, tx = saved_state.fake_tx(user_id, Moment.epoch(), role.rank())
  make_edit(edit after)
  saved_state.run_rules(before, after, edit tx)
  tx.broken_rule.map(rule => "{rule.text()}")
}

fn folder_refusal(user_id: Str, make_edit: fn(edit Folder)) -> Text? {
  var folder = anns_folder()
  make_edit(edit folder)
  refusal(user_id, db => db.folders.put("ann", Private("ann", folder)))
}

fn answer_of(option: Str) -> Answer { Answer { value: Value.option(option), revision: 9 } }

test "only a preparer can set someone else's name" {
  expect refusal(each("ann", "pat"), db => db.names.put("ann", "Ann")) is none
  expect refusal("bo", db => db.names.put("ann", "Ann")) is not none
}

test "only a preparer can change the questions" {
  shorter = Checklist { questions: rental_checklist().questions.filter(it => it.id != "sold") }
  expect refusal("pat", db => { db.checklist = shorter }) is none
  expect refusal("ann", db => { db.checklist = shorter }) is not none
}

test "a client's answers stay theirs, and none is thrown away" {
  user_id = each("ann", "pat")
  expect refusal(user_id, db => db.folders.remove("ann")) == "a client's answers stay theirs"
  expect refusal(user_id, db => db.folders.put("ann", Private("bo", anns_folder())))
    == "a client's answers stay theirs"
  expect folder_refusal(user_id, it => it.answers.retain((id, _) => id != "fees"))
    == "no answer is thrown away"
}

test "only a client can change their answers" {
  expect folder_refusal("ann", it => pick(edit it, "rental", "No")) is none
  expect folder_refusal(each("bo", "pat"), it => pick(edit it, "rental", "No"))
    == "only a client can change their answers"
  expect folder_refusal("bo", it => mark(edit it, "rental", :waiting)) is not none
}

test "only a preparer can check or send back, and never their own answer" {
  rule = "only a preparer can check or send back, and never their own answer"
  expect folder_refusal("pat", it => mark(edit it, "gifts", :checked)) is none
  expect folder_refusal("ann", it => mark(edit it, "gifts", :checked)) == rule
  expect refusal("pat", db => db.folders.put("pat", Private("pat", checked_folder()))) == rule
}

test "a retired answer can't be changed" {
  expect folder_refusal("ann", it => { it.answers["sold"] = answer_of("No") })
    == "a retired answer can't be changed or checked"
}

test "a change clears every check beneath it, and no other" {
  expect folder_refusal("ann", it => { it.answers["agent"] = answer_of("No") })
    == "a change clears every check on it and beneath it"
  expect folder_refusal("ann", it => { it.answers["agent"] = answer_of("Yes") })
    == "a change clears no other check"
}

test "every answer fits its question" {
  rule = "every answer fits its question"
  shorter = Checklist { questions: rental_checklist().questions.filter(it => it.id != "gifts") }
  expect refusal("pat", db => { db.checklist = shorter }) == rule
  expect folder_refusal("ann", it => pick(edit it, "gifts", "Maybe")) == rule
}
