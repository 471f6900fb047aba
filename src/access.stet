// Who may see and do what. Every export gets a client's rows from here, and one that takes `Staff`
// is only for preparers.
import calls
import server/backend { Staff, Tx, User }
import server/backend_uploads { SavedFile }
import server/private_rows { Private }
import ../share/year { Year }
import ./folder { Folder }
import ./roles { Role }
import ./state { State }
import ./tally

// Returns none if the row is another client's.
pub fn open<T>(user: User, stored: Private<T>) -> read T? {
  from stored

  claim (result is not none) == (stored.owner == user.id or user.role >= Role.preparer.rank())

  is_preparer = user.role >= Role.preparer.rank()
  stored.read(private_rows.read_as(if is_preparer { stored.owner } else { user.id }))
}

// A preparer may read any client's answers.
pub fn folder_of(db: State, _: Staff, client_id: Str, year: Year) -> Folder {
  claim identical(result, db.saved_folder(client_id, year))

  stored = db.folders.get((client_id, year)) else return Folder { year }
  stored.read(private_rows.read_as(client_id)) else panic("a folder is kept under its owner's id")
}

// This is for reminders alone, since the job that mails them runs with nobody signed in.
pub fn owes_anything(db: State, client_id: Str) -> Bool {
  spec saved = db.saved_folder(client_id, db.year_of(client_id))
  claim result
    == (db.is_open(client_id, db.year_of(client_id))
      and tally.progress(db.checklist, saved).owed() > 0)

  year = db.year_of(client_id)
  if not db.is_open(client_id, year) { return false }
  stored = db.folders.get((client_id, year))
  folder = stored?.read(private_rows.read_as(client_id)) else Folder { year }
  tally.progress(db.checklist, folder).owed() > 0
}

// A preparer isn't found as a client either, but this holds however the roles are given out.
pub fn check_not_own(tx: Tx, client_id: Str) {
  if tx.user_id == client_id { fail calls.forbidden("Nobody can check their own answer.") }
}

// Leaves out past years.
pub fn current_folders(db: State, staff: Staff) -> List<Folder> {
  db.current_keys().map(((client_id, year)) => folder_of(db, staff, client_id, year))
}

pub fn own_folder(db: State, user: User, year: Year) -> Folder {
  claim succeeds == (user.role < Role.preparer.rank())
  claim if succeeds { identical(result, db.saved_folder(user.id, year)) }

  if user.role >= Role.preparer.rank() {
    fail calls.forbidden("Only clients have a checklist to answer.")
  }

  stored = db.folders.get((user.id, year)) else return Folder { year }
  open(user, stored) else panic("a folder is kept under its owner's id")
}

pub fn own_open_folder(db: State, user: User, year: Year) -> Folder {
  claim succeeds == (user.role < Role.preparer.rank() and db.is_open(user.id, year))
  claim if succeeds { identical(result, db.saved_folder(user.id, year)) }

  folder = own_folder(db, user, year)
  db.check_open(user.id, year)
  folder
}

// Another client can't tell whether the file exists.
pub fn file(db: State, user: User, client_id: Str, id: Str) -> SavedFile {
  year = year_of_file(db, client_id, id) else fail calls.not_found()
  stored = db.files.get((client_id, year, id)) else panic("it has just been found")
  open(user, stored) else fail calls.not_found()
}

// A file's address has no year in it.
fn year_of_file(db: State, client_id: Str, id: Str) -> Year? {
  spec span = db.years_of(client_id)
  claim if result is some(found) {
    span.first <= found <= span.current and db.files.row((client_id, found, id))?.owner == client_id
  }

  claim every year: Year {
    if span.first <= year <= span.current
        and db.files.row((client_id, year, id))?.owner == client_id {
      result is some(found) and found <= year
    }
  }

  years = db.years_of(client_id)
  for year in years.first..=years.current {
    if db.files.get((client_id, year, id))?.owner == client_id { return year }
  }

  none
}
