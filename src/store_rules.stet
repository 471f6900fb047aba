// What each of the store's rules tests, given the State before and after a change. `State.rules`
// names them, and nothing else should call them, since they're here to check the calls.
import server/private_rows { Private }
import server/saved_state { Tx }
import ./checklist
import ./folder { Folder }
import ./folder_rules
import ./roles { Role }
import ./state { State, max_file_bytes, max_files }

// ## Names and questions

pub fn names_are_own_or_by_preparer(before: State, after: State, tx: Tx) -> Bool {
  after.names.all_changes(before.names, (member_id, _, _) => member_id == tx.user_id)
    or is_by_preparer(tx)
}

pub fn questions_are_by_preparer(before: State, after: State, tx: Tx) -> Bool {
  is_by_preparer(tx) or after.checklist == before.checklist
}

pub fn answered_kinds_stay(before: State, after: State) -> Bool {
  recast_ids = checklist.recast_ids(before.checklist, after.checklist)
  recast_ids.is_empty() or after.current_keys().all(key => {
    row = after.folders.get(key)
    folder = opened(row, key.0) else return true
    recast_ids.all(id => folder.answer(id).value is none)
  })
}

// ## Tax years

pub fn years_go_in_order(before: State, after: State, tx: Tx) -> Bool {
  after.years.all_changes(before.years, (client_id, _, _) => {
    (was, now) = (before.years_of(client_id), after.years_of(client_id))
    is_first = before.is_newcomer(client_id) and now.first == now.current
    is_next = before.closings.has((client_id, was.current))
      and now.first == was.first
      and now.current == was.current + 1
    is_by_preparer(tx) and (is_first or is_next)
  })
}

pub fn closings_are_current_and_by_preparer(before: State, after: State, tx: Tx) -> Bool {
  after.closings.all_changes(before.closings, ((client_id, year), _, _) => {
    is_by_preparer(tx) and year == before.year_of(client_id) and year == after.year_of(client_id)
  })
}

pub fn closings_keep_their_questions(before: State, after: State) -> Bool {
  after.closings.all_changes(before.closings, (_, old_row, new_row) => {
    new_row is none or (old_row is none and new_row?.checklist == before.checklist)
  })
}

// ## Answers

pub fn answers_are_in_open_years(before: State, after: State) -> Bool {
  after.folders.all_changes(before.folders, ((client_id, year), _, _) => {
    before.is_open(client_id, year) and after.is_open(client_id, year)
  })
}

pub fn answers_keep_their_owner(before: State, after: State) -> Bool {
  after.folders.all_changes(before.folders, ((client_id, _), _, new_row) => {
    new_row?.owner == client_id
  })
}

// Otherwise a call could put last year's row, with its checks, over the same answers this year.
pub fn answers_keep_their_year(before: State, after: State) -> Bool {
  all_folder_changes(before, after, (_, was, now) => now.year == was.year)
}

pub fn answers_change_as_allowed(before: State, after: State, edit tx: Tx) -> Bool {
  all_folder_changes(before, after, (client_id, was, now) => {
    author = folder_rules.author_of(tx, client_id)
    rule = folder_rules.broken_rule(after.checklist, author, was, now) else return true
    tx.guard_rule(rule, false)  // so that the log says which one
    false
  })
}

pub fn new_dates_are_in_range(before: State, after: State) -> Bool {
  all_folder_changes(before, after, (_, was, now) => folder_rules.new_dates_are_in_range(was, now))
}

pub fn answers_fit(before: State, after: State) -> Bool {
  // An edit to the questions bears on every client's answers, so all of them then count as new.
  already_fit = if after.checklist == before.checklist { before.folders } else { State {}.folders }
  after.folders.all_changes(already_fit, ((client_id, year), _, row) => {
    if year != after.year_of(client_id) { return true }
    folder = opened(row, client_id) else return true
    folder_rules.all_fit(after.checklist, folder)
  })
}

// ## Files

pub fn files_are_in_open_years(before: State, after: State) -> Bool {
  after.files.all_changes(before.files, ((client_id, year, _), _, _) => {
    before.is_open(client_id, year) and after.is_open(client_id, year)
  })
}

pub fn files_are_own(before: State, after: State, tx: Tx) -> Bool {
  after.files.all_changes(before.files, ((client_id, _, _), _, new_row) => {
    client_id == tx.user_id and (new_row is none or new_row?.owner == client_id)
  })
}

pub fn files_are_within_limits(before: State, after: State) -> Bool {
  after.files.all_changes(before.files, ((client_id, year, _), _, new_row) => {
    if new_row is none { return true }
    kept = after.files.all().under((client_id, year)).values()
    kept.size <= max_files
      and kept.sum(row => i128(opened(row, client_id)?.file.blob.size else 0)) <= max_file_bytes
  })
}

// That would change what a preparer has checked, and leave the check.
pub fn no_file_is_replaced(before: State, after: State) -> Bool {
  after.files.all_changes(before.files, (_, old_row, new_row) => old_row is none or new_row is none)
}

// ## Helpers

fn is_by_preparer(tx: Tx) -> Bool { tx.role >= Role.preparer.rank() }

// Tests each folder that has changed, given its client's id and the folder before and after. One
// that has no row is blank.
fn all_folder_changes(before: State, after: State, holds: fn(Str, Folder, Folder) -> Bool) -> Bool {
  after.folders.all_changes(before.folders, ((client_id, year), old_row, new_row) => {
    was = opened(old_row, client_id) else Folder { year }
    now = opened(new_row, client_id) else Folder { year }
    holds(client_id, was, now)
  })
}

// Returns none if there's no row, or it isn't this client's.
fn opened<T>(row: read Private<T>?, client_id: Str) -> read T? {
  from row

  row?.read(private_rows.read_as(client_id))
}
