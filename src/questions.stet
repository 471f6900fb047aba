// What preparers do to the office's questions.
import calls { Edit, Seen }
import server/backend { Staff, Tx }
import ../share/answer { Value }
import ../share/question { Place, Question }
import ./access
import ./arranging
import ./folder { Folder }
import ./folder_rules
import ./question_details { Details }
import ./standard_questions
import ./state { State }

// A question, with the rest of what its editor shows.
pub data Listed { question: Question, details: Details, branch: List<Text>, answer_count: Int }

export query list(staff: Staff, db: State) -> List<Listed> {
  folders = access.current_folders(db, staff)
  db.checklist.questions.map(question => Listed {
    question,
    details: Details(question),
    branch: db.checklist.branch(question.id).keys(),
    answer_count: answers_to(question.id, folders).size,
  })
}

export mutation add(_: Staff, edit db: State, edit tx: Tx, details: Details) -> Text {
  claim if succeeds {
    edits_only(result, old db, db)
      and db.checklist.questions.any(it => it.id == result and it.prompt == details.prompt)
  }

  id = tx.new_id()
  db.checklist = arranging.with_question(db.checklist, details.to_question(id))
  id
}

export mutation add_standard(_: Staff, edit db: State) {
  if not db.checklist.questions.is_empty() {
    fail calls.invalid("The standard questions can only be added to an empty checklist.")
  }

  db.checklist = arranging.arranged(standard_questions.all())
}

export mutation update(staff: Staff, edit db: State, id: Text, change: Edit<Details>) -> Details {
  claim if succeeds { edits_only(id, old db, db) }

  saved = existing(db, id)
  var edited = change.over(Details(saved)).to_question(id)
  edited.is_paused = saved.is_paused
  check_answers_still_hold(saved, edited, answers_to(id, access.current_folders(db, staff)))
  db.checklist = arranging.with_question(db.checklist, edited)
  Details(edited)
}

// The question's follow-ups go with it.
export mutation move(_: Staff, edit db: State, seen: Seen<Question>, place: Place, next_id: Text?) {
  claim if succeeds {
    edits_only(seen.value.id, old db, db)
      and db.checklist.questions.has(Question { ..seen.value, place })
  }

  moved = Question { ..unchanged(db, seen), place }
  db.checklist = arranging.with_question_before(db.checklist, moved, next_id)
}

export mutation set_paused(_: Staff, edit db: State, seen: Seen<Question>, is_paused: Bool) {
  claim if succeeds {
    edits_only(seen.value.id, old db, db)
      and db.checklist.questions.has(Question { ..seen.value, is_paused })
  }

  db.checklist =
    arranging.with_question(db.checklist, Question { ..unchanged(db, seen), is_paused })
}

export mutation delete(staff: Staff, edit db: State, seen: Seen<Question>) {
  claim if succeeds {
    edits_only(seen.value.id, old db, db) and db.checklist.get(seen.value.id) is none
  }

  question = unchanged(db, seen)
  if not answers_to(question.id, access.current_folders(db, staff)).is_empty() {
    fail calls.invalid(
      "A client has answered that question. Pause it instead, to keep their answer."
    )
  }

  db.checklist = arranging.without_question(db.checklist, question.id)
}

// Whether every other question is just as it was, and so is every answer, check and note.
spec fn edits_only(id: Str, before: State, after: State) -> Bool {
  arranging.differ_only_in(id, before.checklist, after.checklist)
    and identical(after.folders, before.folders)
}

fn existing(db: State, id: Str) -> Question {
  db.checklist.get(id) else fail calls.not_found("That question has been deleted.")
}

fn unchanged(db: State, seen: Seen<Question>) -> Question {
  saved = existing(db, seen.value.id)
  seen.check_unchanged(saved)
  saved
}

// These include the answers on retired branches.
fn answers_to(id: Str, folders: [Folder]) -> List<Value> {
  folders.filter_map(folder => folder.answers.get(id)?.value)
}

// Refuses an edit that would leave any of `given` as the answer to another kind of question, or as
// a choice that isn't offered.
fn check_answers_still_hold(saved: Question, edited: Question, given: [Value]) {
  if given.is_empty() { return }
  misfit: read Value? = given.first_where(value => not folder_rules.fits(value, edited))
  match misfit {
    some(:option(picked)) if edited.kind is :choice => fail calls.invalid(
      "A client has answered “{picked}”, so that has to stay a choice.",
      field: "choices",
    )
    some(_) => fail kind_refusal("A client has already answered this another way.")

    // Words fit both of these kinds, but an answer to one isn't an answer to the other.
    none if (saved.kind, edited.kind) is (:text, :document) | (:document, :text) =>
      fail kind_refusal(
        "A client has already answered this, so it can't change between text and a document."
      )
    none => {}
  }
}

fn kind_refusal(reason: Str) -> calls.CallError {
  calls.invalid("{reason} Add a new question instead.", field: "kind")
}
