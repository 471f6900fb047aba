// What the server saves, and the rules that it follows. Rows are held in memory, and each change is
// synced to a log on disk before the reply is sent.
import calls
import server/backend { User }
import server/backend_uploads { SavedFile }
import server/members
import server/private_rows { Private }
import server/saved_state
import server/store
import ../share/year { Year, Years, original_year }
import ./checklist { Checklist }
import ./closing { Closing }
import ./folder { Folder }
import ./folder_rules
import ./roles { Role }

// A form shows the message that follows each `where`.
pub type UserName = Text
  where not it.is_blank() and it.char_count() <= 100, "Enter a name of up to 100 characters."

pub type State {
  // By user id. Show these to others, and not email addresses.
  pub names: store.Table<Text, UserName> = store.Table(),
  pub checklist: Checklist = Checklist {},

  // By client id. Read this with `years_of`.
  pub years: store.Table<Text, Years> = store.Table(),

  // By client id and year. There's no row until that year's first answer.
  pub folders: store.Table<(Text, Year), Private<Folder>> = store.Table(),

  // By client id, year and the id of an answer's Attachment.
  pub files: store.Table<(Text, Year, Text), Private<SavedFile>> = store.Table(),

  // By client id and year. A year is closed while it has a row here.
  pub closings: store.Table<(Text, Year), Closing> = store.Table(),

  // When each client was last sent a reminder.
  pub reminded: store.Table<Text, Moment> = store.Table(),
}

pub State is store.Tables {
  folders as store.key_version(2, by: folder_key_with_year)
  files as store.key_version(2, by: file_key_with_year)
}

fn folder_key_with_year(client_id: Text) -> (Text, Year)? { (client_id, original_year) }

fn file_key_with_year(key: (Text, Text)) -> (Text, Year, Text)? { (key.0, original_year, key.1) }

pub fn State.years_of(self, client_id: Str) -> Years {
  @years.get(client_id) else Years { first: original_year, current: original_year }
}

pub fn State.year_of(self, client_id: Str) -> Year { @years_of(client_id).current }

// The year that a screen asks for, or else the current one.
pub fn State.year_to_show(self, client_id: Str, asked: Year?) -> Year {
  years = @years_of(client_id)
  year = asked else years.current
  if not (years.first <= year <= years.current) {
    fail calls.not_found("There's no checklist for {year}.")
  }

  year
}

// The keys of the folders that an edit to the questions bears on.
pub fn State.current_keys(self) -> List<(Text, Year)> {
  @folders.all().keys().filter(((client_id, year)) => year == @year_of(client_id))
}

// Whether nothing is saved about this account yet, so that it can be put in any year.
pub fn State.is_newcomer(self, id: Str) -> Bool {
  not @names.has(id)
    and not @years.has(id)
    and not @folders.has((id, original_year))
    and not @closings.has((id, original_year))
}

pub fn State.is_open(self, client_id: Str, year: Year) -> Bool {
  year == @year_of(client_id) and not @closings.has((client_id, year))
}

// A closed year has the questions that it was closed with.
pub fn State.checklist_of(self, client_id: Str, year: Year) -> Checklist {
  @closings.get((client_id, year))?.checklist else @checklist
}

// Each call names the year on its screen, so that nothing from an old screen is saved to a new
// year.
pub fn State.check_open(self, client_id: Str, year: Year) {
  if not @is_open(client_id, year) {
    fail calls.invalid("The tax year {year} is closed, so nothing was saved.")
  }
}

// Only `reviews.decide` and `reviews.check_all` may save someone else's answers, as src/main.stet
// claims.
pub fn State.put_folder(edit self, client_id: Str, year: Year, take folder: Folder) {
  @folders.put((client_id, year), Private(client_id, folder))
}

pub fn State.put_own_folder(edit self, user: User, year: Year, take folder: Folder) {
  @put_folder(user.id, year, folder)
}

pub fn State.add_own_file(edit self, user: User, year: Year, id: Str, take file: SavedFile) {
  @files.insert((user.id, year, id), Private(user.id, file))
}

// A client's answers, for claims. Code gets them from src/access.stet.
pub spec fn State.saved_folder(self, client_id: Str, year: Year) -> Folder {
  @folders.row((client_id, year))?.read(private_rows.read_as(client_id)) else Folder { year }
}

pub const database = saved_state.Database<State>.new()

// What a client may keep for each year.
pub const max_files = 300
pub const max_file_bytes = 500_000_000

// Users sign in with an email address that they've shown is theirs. Their session is in a cookie.
pub const store_options: saved_state.Options = saved_state.Options {
  members: members.Options {
    token_transport: :cookie,
    names: :confirmed_emails,
    // So that an admin who leaves can be removed by another. Any admin can then demote or disable
    // the rest.
    top_role: Role.admin.rank(),
  },
}

pub State is saved_state.Stored {
  keeps_members = true
  keeps_jobs = true
  keeps_files = true
  staff_role = Role.preparer.rank()  // The lowest rank for an export that takes `Staff`.

  // This runs after every change, whichever mutation or job made it. If a rule is broken,
  // nothing is saved.
  fn rules(before: State, after: State, edit tx: saved_state.Tx) {
    State { names, checklist, years, folders, files, closings, reminded: _ } = after
    is_preparer = tx.role >= Role.preparer.rank()

    only_own_name = names.all_changes(before.names, (member_id, _, _) => member_id == tx.user_id)
    kept_names =
      tx.keeps_rule("only a preparer can set someone else's name", only_own_name or is_preparer)
    proved require kept_names

    kept_questions = tx.keeps_rule(
      "only a preparer can change the questions",
      is_preparer or checklist == before.checklist,
    )
    proved require kept_questions

    years_in_order = years.all_changes(before.years, (client_id, _, _) => {
      (was, now) = (before.years_of(client_id), after.years_of(client_id))
      is_first = before.is_newcomer(client_id) and now.first == now.current
      is_next = before.closings.has((client_id, was.current))
        and now.first == was.first
        and now.current == was.current + 1
      is_preparer and (is_first or is_next)
    })

    kept_order = tx.keeps_rule(
      "a preparer sets a client's first year, and starts the next once that's closed",
      years_in_order,
    )
    proved require kept_order

    closed_by_preparers = closings.all_changes(before.closings, ((client_id, year), _, _) => {
      is_preparer and year == before.year_of(client_id) and year == after.year_of(client_id)
    })

    kept_past_years = tx.keeps_rule(
      "only a preparer closes or reopens a year, and only the current one",
      closed_by_preparers,
    )
    proved require kept_past_years

    closed_as_they_stand = closings.all_changes(before.closings, (_, old_row, new_row) => {
      new_row is none or (old_row is none and new_row?.checklist == before.checklist)
    })

    kept_records =
      tx.keeps_rule("a closed year keeps the questions that it had", closed_as_they_stand)
    proved require kept_records

    answers_in_open_years = folders.all_changes(before.folders, ((client_id, year), _, _) => {
      before.is_open(client_id, year) and after.is_open(client_id, year)
    })

    kept_other_answers = tx.keeps_rule("only an open year's answers change", answers_in_open_years)
    proved require kept_other_answers

    files_in_open_years = files.all_changes(before.files, ((client_id, year, _), _, _) => {
      before.is_open(client_id, year) and after.is_open(client_id, year)
    })

    kept_other_files = tx.keeps_rule("only an open year's files change", files_in_open_years)
    proved require kept_other_files

    recast_ids = folder_rules.recast_ids(before.checklist, checklist)
    none_is_answered = recast_ids.is_empty() or after.current_keys().all(key => {
      folder = folders.get(key)?.read(private_rows.read_as(key.0)) else return true
      recast_ids.all(id => folder.answer(id).value is none)
    })

    tx.guard_rule("an answered question asks for the same kind of thing", none_is_answered)

    stay_with_owners = folders.all_changes(
      before.folders,
      ((client_id, _), _, new_row) => new_row?.owner == client_id,
    )
    kept_owners = tx.keeps_rule("a client's answers stay theirs", stay_with_owners)
    proved require kept_owners

    // Otherwise a call could put last year's row, with its checks, over the same answers this year.
    stay_in_years = folders.all_changes(before.folders, ((client_id, year), old_row, new_row) => {
      reader = private_rows.read_as(client_id)
      (new_row?.read(reader)?.year else year) == (old_row?.read(reader)?.year else year)
    })

    kept_in_years =
      tx.keeps_rule("answers stay in the year that they were given for", stay_in_years)
    proved require kept_in_years

    all_allowed = folders.all_changes(before.folders, ((client_id, year), old_row, new_row) => {
      reader = private_rows.read_as(client_id)
      old_folder = old_row?.read(reader) else Folder { year }
      new_folder = new_row?.read(reader) else Folder { year }
      author = folder_rules.author_of(tx, client_id)
      rule = folder_rules.broken_rule(checklist, author, old_folder, new_folder) else return true
      tx.guard_rule(rule, false)  // so that the log says which one
      false
    })

    kept_answers = tx.keeps_rule("answers change only as their rules allow", all_allowed)
    proved require kept_answers

    years_are_likely = folders.all_changes(
      before.folders,
      ((client_id, year), old_row, new_row) => {
        reader = private_rows.read_as(client_id)
        folder_rules.new_years_are_likely(
          old_row?.read(reader) else Folder { year },
          new_row?.read(reader) else Folder { year },
        )
      },
    )

    kept_years = tx.keeps_rule("a new date is in the years 1900 to 2100", years_are_likely)
    proved require kept_years

    only_own_files = files.all_changes(before.files, ((client_id, _, _), _, new_row) => {
      client_id == tx.user_id and (new_row is none or new_row?.owner == client_id)
    })

    kept_own_files = tx.keeps_rule("only a client can add or remove their files", only_own_files)
    proved require kept_own_files

    within_limits = files.all_changes(before.files, ((client_id, year, _), _, new_row) => {
      if new_row is none { return true }
      reader = private_rows.read_as(client_id)
      kept = files.all().under((client_id, year)).values()
      kept.size <= max_files
        and kept.sum(row => i128(row.read(reader)?.file.blob.size else 0)) <= max_file_bytes
    })

    tx.guard_rule("a year's files stay within their limits", within_limits)

    // That would change what a preparer has checked, and leave the check.
    none_replaced =
      files.all_changes(before.files, (_, old_row, new_row) => old_row is none or new_row is none)
    kept_saved_files = tx.keeps_rule("a saved file is never replaced", none_replaced)
    proved require kept_saved_files
  }

  fn invariants(before: State, after: State, edit checks: saved_state.Checks) {
    // An edit to the questions bears on every client's answers, so all of them then count as new.
    already_fit = if after.checklist == before.checklist {
      before.folders
    } else {
      State {}.folders
    }

    answers_fit = after.folders.all_changes(already_fit, ((client_id, year), _, row) => {
      if year != after.year_of(client_id) { return true }
      folder = row?.read(private_rows.read_as(client_id)) else return true
      folder_rules.all_fit(after.checklist, folder)
    })

    checks.guard_rule("every answer fits its question", answers_fit)
  }
}
