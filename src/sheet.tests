import ../share/answer { Review }
import ./helpers/samples { after, checked_folder, mark, pick, rental_checklist, yes_no }

fn ids(items: [Item]) -> Text { items.map(item => item.question.id).join(" ") }

test "only a question that has an answer is listed as retired" {
  var folder = checked_folder()
  pick(edit folder, "let", "No")
  sheet = Sheet(rental_checklist(), folder)
  expect ids(sheet.applying) == "rental let gifts" and ids(sheet.retired) == "agent fees"
}

test "the checks beneath an answer leave out one on a paused question, and a note" {
  var folder = checked_folder()
  mark(edit folder, "let", :sent_back("Sure?"))
  questions = rental_checklist().questions.map(it => Question { ..it, is_paused: it.id == "fees" })
  sheet = Sheet(Checklist { questions }, folder)
  expect ids(sheet.applying) == "rental let agent gifts" and ids(sheet.retired) == "fees"
  expect sheet.applying.map(item => item.checks_beneath) == [1, 1, 0, 0]
}

data Row { is_paused: Bool, is_yes: Bool, review: Review }

test "what's listed as applying is the same without the retired answers" (rows: [Row; 6]) {
  var questions = List<Question>(), folder = Folder {}
  for at, question in rental_checklist().questions {
    Row { is_paused, is_yes, review } = rows[at]
    questions.push(Question { ..question, is_paused })
    value = Value.option(if is_yes { "Yes" } else { "No" })
    folder.answers[question.id] = Answer { value, review }
  }

  sheet = Sheet(Checklist { questions }, folder)
  for item in sheet.retired { _ = folder.answers.swap_remove(item.question.id) }
  expect Sheet(Checklist { questions }, folder).applying == sheet.applying
}

test "a follow-up is in its parent's topic, and one level deeper" {
  questions: List<Question> = [
    yes_no("rental"),
    yes_no("gifts", :topic(:deductions)),
    yes_no("let", after("rental")),
    yes_no("agent", after("let")),
  ]

  sheet = Sheet(Checklist { questions }, checked_folder())
  expect sheet.applying.map(item => "{item.topic.name} {item.depth}")
    == ["property 0", "deductions 0", "property 1", "property 2"]
}
