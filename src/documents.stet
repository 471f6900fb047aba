// The files that answer a question. Adding or removing one changes that answer.
import calls { Seen }
import server/backend { After, Request, Tx, User }
import server/backend_uploads { SavedFile }
import server/http
import ../share/answer { Attachment, Value }
import ../share/question { Question }
import ../share/year { Year }
import ./access
import ./answers
import ./folder { Folder }
import ./folder_rules
import ./state { database, max_file_bytes, max_files, State }

data NewDocument { year: Year, question: Question, upload: calls.Upload<20_000_000> }

export mutation add(
  _user: User,
  year: Year,
  question: Question,
  upload: calls.Upload<20_000_000>,
) -> After<NewDocument, ()> {
  run in background

  if upload.bytes.is_empty() { fail calls.invalid("That file is empty.") }
  After(NewDocument { year, question, upload })
}

NewDocument is backend_uploads.Change {
  fn save(self, user: User, edit db: State, edit tx: Tx, saved: SavedFile) {
    claim if succeeds { (old db).is_open(user.id, @year) }

    var folder = access.own_open_folder(db, user, @year)
    question = answers.question_as_seen(db, folder, Seen.of(@question))
    if question.kind is not :document { fail calls.invalid("That question doesn't take a file.") }

    added = Attachment { id: tx.new_id(), name: saved.name, size: saved.file.blob.size }
    check_room_for(added, folder)
    files = folder.answer(question.id).files() + [added]
    folder.set_value(db.checklist, question, Value.files(files), tx.now)
    db.put_own_folder(user, @year, folder)
    db.add_own_file(user, @year, added.id, saved)
  }
}

// The files on retired answers count too.
fn check_room_for(added: Attachment, folder: Folder) {
  kept = folder.answers.values().flat_map(answer => answer.files())
  if kept.size >= max_files {
    fail calls.invalid(
      "You can keep up to {max_files} files for each year. Remove one to make room."
    )
  }

  if kept.sum(file => file.size) + added.size > max_file_bytes {
    fail calls.invalid(
      "You don't have enough storage left for this year. Remove a file to make room."
    )
  }
}

export mutation remove(
  user: User,
  edit db: State,
  edit tx: Tx,
  year: Year,
  seen: Seen<Question>,
  file_id: Text,
) {
  spec was = (old db).saved_folder(user.id, year)
  claim if succeeds { (old db).is_open(user.id, year) }

  // The client is asked the same questions, no note is hidden, and no answer stops being owed.
  claim every question in db.checklist.questions {
    db.saved_folder(user.id, year).applying(db.checklist).has(question.id)
      == was.applying(db.checklist).has(question.id)
  }

  claim every id: Text {
    (before, after) = (was.answer(id), db.saved_folder(user.id, year).answer(id))
    (if before.review is :sent_back(_) { after.review == before.review })
      and (if before.status().is_owed() { after.status().is_owed() })
  }

  // It's still a change, so it leaves no check, and outdates what a preparer has read.
  claim if succeeds {
    after = db.saved_folder(user.id, year).answer(seen.value.id)
    after.review is not :checked and after.revision > was.answer(seen.value.id).revision
  }

  // The proofs of the store's rules need this.
  claim if succeeds {
    db.folders.differs_only_at(old db.folders, (user.id, year))
      and folder_rules.is_allowed(db.checklist, :client, was, db.saved_folder(user.id, year))
      and folder_rules.new_dates_are_in_range(was, db.saved_folder(user.id, year))
  }

  var folder = access.own_open_folder(db, user, year)
  question = answers.question_as_seen(db, folder, seen)
  files = folder.answer(question.id).files()
  if not files.any(file => file.id == file_id) {
    fail calls.not_found("That file has already been removed.")
  }

  left = files.filter(file => file.id != file_id)
  value = if left.is_empty() { none } else { some(Value.files(left)) }
  folder.set_value(db.checklist, question, value, tx.now)
  proof was.same_ones_apply(folder, db.checklist, db.checklist.questions.size)
  db.put_own_folder(user, year, folder)
  db.files.remove((user.id, year, file_id))
}

pub fn send(
  caller: http.SignedIn<Text>,
  edit out: http.Stream,
  request: Request,
  client_id: Str,
  id: Str,
) {
  backend_uploads.send(
    request,
    caller,
    database.state(),
    database.upload_folder(),
    edit out,
    (db, user) => { access.file(db, user, client_id, id) },
  )
}
