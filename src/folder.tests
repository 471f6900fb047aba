import ../share/answer { Status }
import ./helpers/samples { checked_folder, mark, pick, rental_checklist }

fn Folder.open_ids(self) -> Text { @applying(rental_checklist()).keys().join(" ") }

fn Folder.ids_with(self, status: Status) -> Text {
  @answers.keys().filter(id => @answer(id).status() == status).join(" ")
}

test "an answer opens its own follow-ups, one level at a time" {
  var folder = Folder {}
  expect folder.open_ids() == "rental gifts"
  expect pick(edit folder, "let", "Yes") fails _
  pick(edit folder, "rental", "Yes")
  expect folder.open_ids() == "rental let gifts"
}

test "a change clears the checks on it and beneath it, and no others" {
  var folder = checked_folder()
  pick(edit folder, "let", "No")
  expect folder.ids_with(:checked) == "rental gifts"
  expect folder.ids_with(:to_check) == "let agent fees"
}

test "the same answer again clears nothing" {
  var folder = checked_folder()
  pick(edit folder, "rental", "Yes")
  expect folder == checked_folder()
}

test "a retired answer opens nothing, can't be touched, and comes back unchecked" {
  var folder = checked_folder()
  pick(edit folder, "rental", "No")
  expect folder.open_ids() == "rental sold gifts"
  expect pick(edit folder, "agent", "No") fails _
  expect mark(edit folder, "agent", :checked) fails _
  pick(edit folder, "rental", "Yes")
  expect folder.open_ids() == "rental let agent fees gifts"
  expect folder.ids_with(:to_check) == "rental let agent fees"
}

test "a check is refused after a change on or above the answer, even if that was changed back" {
  var folder = checked_folder()
  (seen, changed) = (folder.answer("agent").revision, each("agent", "rental"))
  pick(edit folder, changed, "No")
  pick(edit folder, changed, "Yes")
  expect mark(edit folder, "agent", :checked, seen) fails e and e.code == "changed_elsewhere"
}

test "a note outlasts a change above it" {
  var folder = checked_folder()
  mark(edit folder, "agent", :sent_back("Which agent?"))
  pick(edit folder, "rental", "No")
  pick(edit folder, "rental", "Yes")
  expect folder.answer("agent").review == :sent_back("Which agent?")
}

test "a reply returns an answer to the preparer, and leaves the checks beneath it" {
  var folder = checked_folder()
  expect folder.reply(rental_checklist(), "let", "Quite sure.", Moment.epoch()) fails _
  mark(edit folder, "let", :sent_back("Are you sure?"))
  folder.reply(rental_checklist(), "let", "Quite sure.", Moment.epoch())
  expect folder.ids_with(:to_check) == "let"
  expect folder.ids_with(:checked) == "rental agent fees gifts"
}

test "a change or a reply deals with its own note, and no other" {
  var folder = checked_folder()
  for id in ["rental", "let", "agent", "gifts"] { mark(edit folder, id, :sent_back("Sure?")) }
  seen = folder.answer("let").revision
  if each(true, false) {
    pick(edit folder, "let", "No")
  } else {
    folder.reply(rental_checklist(), "let", "Quite sure.", Moment.epoch())
  }

  expect folder.ids_with(:sent_back) == "rental agent gifts"
  expect mark(edit folder, "let", :checked, seen) fails e and e.code == "changed_elsewhere"
}

test "a history keeps its last 30 events" {
  var folder = Folder {}
  for number in 1..=35 { pick(edit folder, "gifts", "{number}") }
  history = folder.answer("gifts").history
  expect history.size == 30 and history[0].what == :answered(Value.option("6"))
}
