// Questions and answers as plain values, for the tests that start no server.
import ../../share/answer { Review, Value }
import ../../share/question { Condition, Place, Question, yes_or_no }
import ../checklist { Checklist }
import ../folder { Folder, Preparer }

pub fn after(parent_id: Str, answer: Str = "Yes") -> Place {
  :follow_up(Condition { parent_id, answers: [Text(answer)] })
}

pub fn yes_no(id: Str, place: Place = :topic(:property)) -> Question {
  Question { id, prompt: "Is it so?", kind: :yes_no, options: yes_or_no, place }
}

// "rental" has three levels beneath it, and "gifts" stands apart.
pub fn rental_checklist() -> Checklist {
  Checklist {
    questions: [
      yes_no("rental"),
      yes_no("let", after("rental")),
      yes_no("agent", after("let")),
      yes_no("fees", after("agent")),
      yes_no("sold", after("rental", "No")),
      yes_no("gifts"),
    ],
  }
}

pub fn pick(edit folder: Folder, id: Str, option: Str) {
  checklist = rental_checklist()
  question = checklist.get(id) else panic("no such question")
  folder.set_value(checklist, question, Value.option(option), Moment.epoch())
}

pub fn mark(edit folder: Folder, id: Str, review: Review, seen: Int? = none) {
  (revision, pat) = (seen else folder.answer(id).revision, Preparer { id: "pat", name: "Pat" })
  folder.review(rental_checklist(), id, review, revision, pat, Moment.epoch())
}

// Every question that applies has "Yes", and is checked.
pub fn checked_folder() -> Folder {
  var folder = Folder {}
  for id in ["rental", "let", "agent", "fees", "gifts"] {
    pick(edit folder, id, "Yes")
    mark(edit folder, id, :checked)
  }

  folder
}
