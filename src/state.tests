// These tests break each rule in `State.rules` on purpose. The mutations never do, so nothing else
// would notice if a rule were weakened or removed.
import ./checklist { rental_checklist }

// Returns whether the rules let `user_id` make this edit. Pat is the only preparer.
fn is_allowed(user_id: Str, make_edit: fn(edit State)) -> Bool {
  before = State { checklist: rental_checklist() }
  role = if user_id == "pat" { Role.preparer } else { Role.client }
  var after = copy before, tx = saved_state.fake_tx(user_id, Moment.epoch(), role.rank())
  make_edit(edit after)
  saved_state.run_rules(before, after, edit tx)
  tx.broken_rule is none
}

test "only a preparer can set someone else's name" {
  expect is_allowed(each("ann", "pat"), db => db.names.put("ann", "Ann"))
  expect not is_allowed("bo", db => db.names.put("ann", "Ann"))
}

test "only a preparer can change the questions" {
  shorter = Checklist { questions: rental_checklist().questions.filter(it => it.id != "sold") }
  expect is_allowed("pat", db => { db.checklist = shorter })
  expect not is_allowed("ann", db => { db.checklist = shorter })
}
