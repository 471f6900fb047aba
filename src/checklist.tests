import ../share/question { Condition, Place, yes_or_no }

pub fn after(parent_id: Str, answer: Str = "Yes") -> Place {
  :follow_up(Condition { parent_id, answers: [Text(answer)] })
}

pub fn yes_no(id: Str, place: Place = :topic(:property)) -> Question {
  Question { id, prompt: "Is it so?", kind: :yes_no, options: yes_or_no, place }
}

// "rental" has three levels beneath it, and "gifts" stands apart.
pub fn rental_checklist() -> Checklist {
  Checklist {
    questions: [
      yes_no("rental"),
      yes_no("let", after("rental")),
      yes_no("agent", after("let")),
      yes_no("fees", after("agent")),
      yes_no("sold", after("rental", "No")),
      yes_no("gifts"),
    ],
  }
}

test "a follow-up has to come after its parent" {
  expect is_in_order([yes_no("a"), yes_no("b", after("a"))])
  expect not is_in_order([yes_no("b", after("a")), yes_no("a")])
  expect not is_in_order([yes_no("a", after("a"))])
  expect not is_in_order([yes_no("a"), yes_no("a")])
}

test "a branch goes all the way down, and never up or sideways" {
  checklist = rental_checklist()
  expect checklist.branch("let") == Set<Text>.of(["let", "agent", "fees"])
  expect checklist.branch("rental").size == 5
  expect checklist.branch("gifts").size == 1
}
