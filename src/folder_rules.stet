// The rules for any change to a client's answers, whichever mutation makes it.
import server/saved_state { Tx }
import ../share/answer { Answer, Value }
import ../share/question { Question }
import ./checklist { Checklist }
import ./folder { Folder }
import ./roles { Role }

pub fn guard_change(
  edit tx: Tx,
  checklist: Checklist,
  client_id: Str,
  before: Folder,
  after: Folder,
) {
  ids = after.answers.keys()
  touched = ids.filter(id => after.answer(id) != before.answer(id))
  changed = touched.filter(id => after.answer(id).value != before.answer(id).value)
  decided = touched.filter(id => is_decided(before.answer(id), after.answer(id)))
  on_changed_branches = Set.of(changed.flat_map(id => checklist.branch(id).keys()))
  applying = before.applying(checklist)
  is_client = tx.user_id == client_id
  is_preparer = tx.role >= Role.preparer.rank() and not is_client

  tx.guard_rule("no answer is thrown away", before.answers.all((id, _) => after.answers.has(id)))
  tx.guard_rule(
    "only a client can change their answers",
    is_client or (is_preparer and changed.is_empty()),
  )
  tx.guard_rule(
    "only a preparer can check or send back, and never their own answer",
    is_preparer or decided.is_empty(),
  )
  tx.guard_rule(
    "a retired answer can't be changed or checked",
    (changed + decided).all(id => applying.has(id)),
  )
  tx.guard_rule(
    "a change clears every check on it and beneath it",
    ids.all(
      id => not on_changed_branches.has(id) or is_reopened(before.answer(id), after.answer(id))
    ),
  )
  tx.guard_rule(
    "a change clears no other check",
    is_preparer
      or touched.all(id => on_changed_branches.has(id) or before.answer(id).review is not :checked),
  )
  tx.guard_rule(
    "a changed answer goes back to the preparer",
    changed.all(id => after.answer(id).review is :waiting),
  )
  tx.guard_rule(
    "a client can only deal with a note by changing that answer or replying",
    is_preparer or not touched.any(id => drops_note(before.answer(id), after.answer(id))),
  )

  // Otherwise an answer could come back to a revision that an old screen names.
  tx.guard_rule(
    "a revision never goes down",
    touched.all(id => after.answer(id).revision >= before.answer(id).revision),
  )
}

fn is_decided(before: Answer, after: Answer) -> Bool {
  after.review != before.review and after.review is not :waiting
}

fn is_reopened(before: Answer, after: Answer) -> Bool {
  after.review is not :checked and after.revision > before.revision
}

fn drops_note(before: Answer, after: Answer) -> Bool {
  is_reply = after.history.last()?.what is some(:replied(_)) and after.revision > before.revision
  before.review is :sent_back(_)
    and after.review != before.review
    and after.value == before.value
    and not is_reply
}

// Whether each answer has a question, which could have been answered that way.
pub fn all_fit(checklist: Checklist, folder: Folder) -> Bool {
  folder.answers.all((id, answer) => {
    value = answer.value else return true
    checklist.get(id) is some(question) and fits(value, question)
  })
}

// A document can be answered in words, by someone who doesn't have it.
pub fn fits(value: Value, question: Question) -> Bool {
  match value {
    :option(picked) => question.options.has(picked)
    :text(_) => question.kind is :text | :document
    :amount(_) => question.kind is :amount
    :date(_) => question.kind is :date
    :files(_) => question.kind is :document
  }
}
