import ./checklist { rental_checklist }
import ./folder { checked_folder, mark, pick }

test "each question that applies is counted once" {
  var folder = Folder {}
  for id in ["rental", "let", "agent", "gifts"] { pick(edit folder, id, "Yes") }
  mark(edit folder, "rental", :checked)
  mark(edit folder, "gifts", :sent_back("To whom?"))
  tally = progress(rental_checklist(), folder)
  expect tally == Progress { unanswered: 1, sent_back: 1, to_check: 2, checked: 1 }
  expect tally.owed() == 2 and tally.total() == 5 and tally.stage() == :to_check
}

test "nothing on a retired branch is counted, even if it was sent back" {
  var folder = checked_folder()
  mark(edit folder, "fees", :sent_back("How much?"))
  expect progress(rental_checklist(), folder).stage() == :waiting
  pick(edit folder, "let", "No")
  mark(edit folder, "let", :checked)
  expect progress(rental_checklist(), folder) == Progress { checked: 3 }
  expect progress(rental_checklist(), folder).stage() == :ready
}

test "nobody is ready before they've answered, or while there are no questions" {
  expect progress(each(Checklist {}, rental_checklist()), Folder {}).stage() == :not_started
}
