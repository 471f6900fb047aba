// How the server knows what a preparer has seen. Each call brings back something that their screen
// was sent, and that's compared with what's saved:
// - A decision on one answer brings its `Version`, from share/answer.stet. The revision shows a
//   client's change, and the review shows a colleague's decision. Either one refuses the call.
// - "Mark all checked" brings the `Mark` of each answer that was confirmed. Another revision
//   refuses the call, and any other difference leaves that answer out.
// - A closing brings every `Mark` of the year. Any difference refuses the call, unless it ends in
//   this preparer's own decision (src/closing.stet).
//
// A Version is enough for the row that someone is looking at. A Mark is for calls that cover rows
// which they may not be, so it also shows a question that has come or gone, and a decision that was
// made and taken back.
//
// The screen follows changes as they come, so what it shows may not have been noticed.
// site/src/seen.stet keeps track of what has.
import ../share/answer { Answer, Status }
import ./checklist { Checklist }
import ./folder { Folder }

// Where one question's answer stands. The time shows a check that was taken back and made again, or
// a new note.
pub data Mark { applies: Bool, revision: Int, status: Status, last_event_at: Moment? }

pub fn mark_of(answer: Answer, applies: Bool) -> Mark {
  Mark {
    applies,
    revision: answer.revision,
    status: answer.status(),
    last_event_at: answer.history.last()?.at,
  }
}

// Returns a mark for each question that applies or has a retired answer, by its id.
pub fn all(checklist: Checklist, folder: Folder) -> Map<Text, Mark> {
  claim every id, mark in result {
    mark == mark_of(folder.answer(id), folder.applying(checklist).has(id))
  }

  claim every question in checklist.questions {
    result.has(question.id)
      == (folder.applying(checklist).has(question.id)
        or folder.answer(question.id).value is not none)
  }

  applying = folder.applying(checklist)
  var found = Map<Text, Mark>()
  for question in checklist.questions {
    (answer, applies) = (folder.answer(question.id), applying.has(question.id))
    if applies or answer.value is not none { found[question.id] = mark_of(answer, applies) }
  }

  found
}
