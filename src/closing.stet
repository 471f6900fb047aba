// What's saved when a year is closed, and what a preparer has to have seen to close it.
import ../share/answer { Answer, Status }
import ./checklist { Checklist }
import ./folder { Folder }

// The id tells this closing from a later one of the same year.
pub data Stamp { id: Text, preparer: Text, at: Moment }

// The year's answers and files stay in their own rows, which the store then refuses to change.
pub data Closing { stamp: Stamp, checklist: Checklist }

// Where one answer stands. The time shows a check that was taken back and made again, or a new
// note.
pub data Mark { applies: Bool, revision: Int, status: Status, last_event_at: Moment? }

// Returns a mark for each question that applies or has a retired answer, by its id.
pub fn marks(checklist: Checklist, folder: Folder) -> Map<Text, Mark> {
  claim every id, mark in result {
    mark == mark_of(folder.answer(id), folder.applying(checklist).has(id))
  }

  claim every question in checklist.questions {
    result.has(question.id)
      == (folder.applying(checklist).has(question.id)
        or folder.answer(question.id).value is not none)
  }

  applying = folder.applying(checklist)
  var found = Map<Text, Mark>()
  for question in checklist.questions {
    (answer, applies) = (folder.answer(question.id), applying.has(question.id))
    if applies or answer.value is not none { found[question.id] = mark_of(answer, applies) }
  }

  found
}

// Returns the ids of the questions that don't stand as they do in `seen`, apart from those that
// this preparer has since had the last word on.
pub fn unseen_ids(
  checklist: Checklist,
  folder: Folder,
  seen: Map<Text, Mark>,
  preparer_id: Str,
) -> List<Text> {
  spec applying = folder.applying(checklist)
  claim if result.is_empty() {
    every id in applying { seen.has(id) or folder.answer(id).is_decided_by(preparer_id) }
  }

  claim if result.is_empty() {
    every id, mark in seen {
      mark == mark_of(folder.answer(id), applying.has(id))
        or (applying.has(id) and folder.answer(id).is_decided_by(preparer_id))
    }
  }

  current = marks(checklist, folder)
  ids = current.keys() + seen.keys().filter(id => not current.has(id))
  prove every id in applying { current.has(id) and ids.has(id) }
  ids.filter(id => not is_seen(seen.get(id), current.get(id), folder.answer(id), preparer_id))
}

fn is_seen(was: read Mark?, now: read Mark?, answer: Answer, preparer_id: Str) -> Bool {
  mark = now else return false

  // A decision from before a pause doesn't show that they know of the resuming.
  was == mark
    or (mark.applies
      and was?.last_event_at != mark.last_event_at
      and answer.is_decided_by(preparer_id))
}

pub fn mark_of(answer: Answer, applies: Bool) -> Mark {
  Mark {
    applies,
    revision: answer.revision,
    status: answer.status(),
    last_event_at: answer.history.last()?.at,
  }
}
