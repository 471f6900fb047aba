// What's saved when a year is closed, and what a preparer has to have seen to close it.
import ../share/answer { Answer }
import ./checklist { Checklist }
import ./folder { Folder }
import ./marks { Mark, mark_of }

// The id tells this closing from a later one of the same year.
pub data Stamp { id: Text, preparer: Text, at: Moment }

// The year's answers and files stay in their own rows, which the store then refuses to change.
pub data Closing { stamp: Stamp, checklist: Checklist }

// Returns the ids of the questions that don't stand as they do in `seen`, apart from those that
// this preparer has since had the last word on.
pub fn unseen_ids(
  checklist: Checklist,
  folder: Folder,
  seen: Map<Text, Mark>,
  preparer_id: Str,
) -> List<Text> {
  spec applying = folder.applying(checklist)
  claim if result.is_empty() {
    every id in applying { seen.has(id) or folder.answer(id).is_decided_by(preparer_id) }
  }

  claim if result.is_empty() {
    every id, mark in seen {
      mark == mark_of(folder.answer(id), applying.has(id))
        or (applying.has(id) and folder.answer(id).is_decided_by(preparer_id))
    }
  }

  current = marks.all(checklist, folder)
  ids = current.keys() + seen.keys().filter(id => not current.has(id))
  prove every id in applying { current.has(id) and ids.has(id) }
  ids.filter(id => not is_seen(seen.get(id), current.get(id), folder.answer(id), preparer_id))
}

// A question has no mark while it has no answer and doesn't apply, or once it's deleted.
fn is_seen(was: read Mark?, now: read Mark?, answer: Answer, preparer_id: Str) -> Bool {
  mark = now else return false
  was == mark or (mark.applies and has_decided_since(was, answer, preparer_id))
}

// Whether this preparer has had the last word on the answer, after their screen was sent `was`.
// One that's paused and resumed still has their old decision, which doesn't show that they know
// it's back. A new decision differs from that in adding an event, which pausing and resuming never
// do.
fn has_decided_since(was: read Mark?, answer: Answer, preparer_id: Str) -> Bool {
  has_new_event = was?.last_event_at != answer.history.last()?.at
  has_new_event and answer.is_decided_by(preparer_id)
}
