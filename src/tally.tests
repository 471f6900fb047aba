import ./helpers/samples { checked_folder, mark, pick, rental_checklist }

test "each question that applies is counted once" {
  var folder = Folder {}
  for id in ["rental", "let", "agent", "gifts"] { pick(edit folder, id, "Yes") }
  mark(edit folder, "rental", :checked)
  mark(edit folder, "gifts", :sent_back("To whom?"))
  tally = progress(rental_checklist(), folder)
  expect tally == Progress { unanswered: 1, sent_back: 1, to_check: 2, checked: 1 }
  expect tally.owed() == 2 and tally.total() == 5 and tally.stage() == :to_check
}

test "nothing on a retired branch is counted, even if it was sent back" {
  var folder = checked_folder()
  mark(edit folder, "fees", :sent_back("How much?"))
  expect progress(rental_checklist(), folder).stage() == :waiting
  pick(edit folder, "let", "No")
  mark(edit folder, "let", :checked)
  expect progress(rental_checklist(), folder) == Progress { checked: 3 }
  expect progress(rental_checklist(), folder).stage() == :ready
}

test "nobody is ready before they've answered, or while there are no questions" {
  expect progress(each(Checklist {}, rental_checklist()), Folder {}).stage() == :not_started
}

type Slot = Int where 0 <= it < 6
type Step = answer(Slot, Bool) | check(Slot) | check_all

test "whatever came before, a client who has just changed an answer isn't ready" (
  steps: List<Step>,
) {
  checklist = rental_checklist()
  ids = checklist.questions.map(it => it.id)
  var folder = checked_folder()
  for step in steps {
    before = copy folder

    // A step on a question that doesn't apply, or a check of a blank, is refused.
    match step {
      :answer(at, is_yes) => pick(
        edit folder,
        ids[at],
        if is_yes { "Yes" } else { "No" },
      ) catch _ {}
      :check(at) => mark(edit folder, ids[at], :checked) catch _ {}
      :check_all => for id in ids {
        mark(edit folder, id, :checked) catch _ {}
      }
    }

    if step is :answer(_, _) and folder != before {
      expect progress(checklist, folder).stage() != :ready
    }
  }
}
