// What's saved when a year is closed, and what a preparer has to have seen to close it.
import ../share/answer { Answer, Status }
import ./checklist { Checklist }
import ./folder { Folder }

// The id tells this closing from a later one of the same year.
pub data Stamp { id: Text, preparer: Text, at: Moment }

// The year's answers and files stay in their own rows, which the store then refuses to change.
pub data Closing { stamp: Stamp, checklist: Checklist }

// Where one answer stands. The time shows a check that was taken back and made again, or a new
// note.
pub data Mark { applies: Bool, revision: Int, status: Status, last_event_at: Moment? }

// Returns a mark for each question that applies or has a retired answer, by its id.
pub fn marks(checklist: Checklist, folder: Folder) -> Map<Text, Mark> {
  claim every id, mark in result {
    mark == mark_of(folder.answer(id), folder.applying(checklist).has(id))
  }

  claim every question in checklist.questions {
    result.has(question.id)
      == (folder.applying(checklist).has(question.id)
        or folder.answer(question.id).value is not none)
  }

  applying = folder.applying(checklist)
  var found = Map<Text, Mark>()
  for question in checklist.questions {
    (answer, applies) = (folder.answer(question.id), applying.has(question.id))
    if applies or answer.value is not none { found[question.id] = mark_of(answer, applies) }
  }

  found
}

pub fn mark_of(answer: Answer, applies: Bool) -> Mark {
  Mark {
    applies,
    revision: answer.revision,
    status: answer.status(),
    last_event_at: answer.history.last()?.at,
  }
}
