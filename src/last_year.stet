// The answers from the year before, which are shown beside a year's questions and never counted.
import ../share/answer { Value }
import ../share/question { Question }
import ./checklist { Checklist }
import ./folder { Folder }
import ./sheet { Item }

// Returns last year's answers to `items`, by question id. `closed_with` is last year's questions.
pub fn answers(closed_with: Checklist, folder: Folder, items: [Item]) -> Map<Text, Value> {
  claim every id, value in result {
    folder.answer(id).value == value
      and items.any(item => item.question.id == id and may_show(item.question, closed_with, folder))
  }

  claim every item in items {
    if may_show(item.question, closed_with, folder) { result.has(item.question.id) }
  }

  // Nothing that was retired, or that no preparer accepted, comes back as if it had been filed.
  claim every id, _ in result {
    folder.applying(closed_with).has(id) and folder.answer(id).review is :checked
  }

  applied = folder.applying(closed_with)
  var found = Map<Text, Value>()
  for item in items {
    was = closed_with.get(item.question.id) else continue
    answer = folder.answer(was.id)
    value = answer.value else continue
    if applied.has(was.id) and answer.review is :checked and was.kind.is_like(item.question.kind) {
      found[was.id] = value
    }
  }

  found
}

pub spec fn may_show(question: Question, closed_with: Checklist, folder: Folder) -> Bool {
  folder.applying(closed_with).has(question.id)
    and folder.answer(question.id).status() == :checked
    and closed_with.get(question.id) is some(was)
    and (was.kind == question.kind
      or (was.kind, question.kind) is (:yes_no, :choice) | (:choice, :yes_no))
}
