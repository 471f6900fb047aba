// What preparers do to the office's questions.
import calls { Edit, Seen }
import server/backend { Staff, Tx }
import ../share/question { Place, Question }
import ./arranging
import ./question_details { Details }
import ./state { State }

// A question, with the rest of what its editor shows.
pub data Listed { question: Question, details: Details, branch: List<Text> }

export query list(_: Staff, db: State) -> List<Listed> {
  db.checklist.questions.map(question => Listed {
    question,
    details: Details(question),
    branch: db.checklist.branch(question.id).keys(),
  })
}

export mutation add(_: Staff, edit db: State, edit tx: Tx, details: Details) -> Text {
  id = tx.new_id()
  db.checklist = arranging.with_question(db.checklist, details.to_question(id))
  id
}

export mutation update(_: Staff, edit db: State, id: Text, change: Edit<Details>) -> Details {
  saved = existing(db, id)
  var edited = change.over(Details(saved)).to_question(id)
  edited.is_paused = saved.is_paused
  db.checklist = arranging.with_question(db.checklist, edited)
  Details(edited)
}

// The question's follow-ups go with it.
export mutation move(_: Staff, edit db: State, seen: Seen<Question>, place: Place, next_id: Text?) {
  moved = Question { ..unchanged(db, seen), place }
  db.checklist = arranging.with_question_before(db.checklist, moved, next_id)
}

export mutation set_paused(_: Staff, edit db: State, seen: Seen<Question>, is_paused: Bool) {
  db.checklist =
    arranging.with_question(db.checklist, Question { ..unchanged(db, seen), is_paused })
}

export mutation delete(_: Staff, edit db: State, seen: Seen<Question>) {
  question = unchanged(db, seen)
  db.checklist = arranging.without_question(db.checklist, question.id)
}

fn existing(db: State, id: Str) -> Question {
  db.checklist.get(id) else fail calls.not_found("That question has been deleted.")
}

fn unchanged(db: State, seen: Seen<Question>) -> Question {
  saved = existing(db, seen.value.id)
  seen.check_unchanged(saved)
  saved
}
