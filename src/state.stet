// What the server saves, and the rules that it follows. Rows are held in memory, and each change is
// synced to a log on disk before the reply is sent.
import calls
import server/backend { User }
import server/backend_uploads { SavedFile }
import server/members
import server/private_rows { Private }
import server/saved_state
import server/store
import ../share/year { Year, Years, original_year }
import ./checklist { Checklist }
import ./closing { Closing }
import ./folder { Folder }
import ./roles { Role }
import ./store_rules

// A form shows the message that follows each `where`.
pub type UserName = Text
  where not it.is_blank() and it.char_count() <= 100, "Enter a name of up to 100 characters."

pub type State {
  // By user id. Show these to others, and not email addresses.
  pub names: store.Table<Text, UserName> = store.Table(),
  pub checklist: Checklist = Checklist {},

  // By client id. Read this with `years_of`.
  pub years: store.Table<Text, Years> = store.Table(),

  // By client id and year. There's no row until that year's first answer.
  pub folders: store.Table<(Text, Year), Private<Folder>> = store.Table(),

  // By client id, year and the id of an answer's Attachment.
  pub files: store.Table<(Text, Year, Text), Private<SavedFile>> = store.Table(),

  // By client id and year. A year is closed while it has a row here.
  pub closings: store.Table<(Text, Year), Closing> = store.Table(),

  // When each client was last sent a reminder.
  pub reminded: store.Table<Text, Moment> = store.Table(),
}

pub State is store.Tables {
  folders as store.key_version(2, by: folder_key_with_year)
  files as store.key_version(2, by: file_key_with_year)
}

fn folder_key_with_year(client_id: Text) -> (Text, Year)? { (client_id, original_year) }

fn file_key_with_year(key: (Text, Text)) -> (Text, Year, Text)? { (key.0, original_year, key.1) }

pub fn State.years_of(self, client_id: Str) -> Years {
  @years.get(client_id) else Years { first: original_year, current: original_year }
}

pub fn State.year_of(self, client_id: Str) -> Year { @years_of(client_id).current }

// The year that a screen asks for, or else the current one.
pub fn State.year_to_show(self, client_id: Str, asked: Year?) -> Year {
  years = @years_of(client_id)
  year = asked else years.current
  if not (years.first <= year <= years.current) {
    fail calls.not_found("There's no checklist for {year}.")
  }

  year
}

// The keys of the folders that an edit to the questions bears on.
pub fn State.current_keys(self) -> List<(Text, Year)> {
  @folders.all().keys().filter(((client_id, year)) => year == @year_of(client_id))
}

// Whether nothing is saved about this account yet, so that it can be put in any year.
pub fn State.is_newcomer(self, id: Str) -> Bool {
  not @names.has(id)
    and not @years.has(id)
    and not @folders.has((id, original_year))
    and not @closings.has((id, original_year))
}

pub fn State.is_open(self, client_id: Str, year: Year) -> Bool {
  year == @year_of(client_id) and not @closings.has((client_id, year))
}

// A closed year has the questions that it was closed with.
pub fn State.checklist_of(self, client_id: Str, year: Year) -> Checklist {
  @closings.get((client_id, year))?.checklist else @checklist
}

// Each call names the year on its screen, so that nothing from an old screen is saved to a new
// year.
pub fn State.check_open(self, client_id: Str, year: Year) {
  if not @is_open(client_id, year) {
    fail calls.invalid("The tax year {year} is closed, so nothing was saved.")
  }
}

// Only `reviews.decide` and `reviews.check_all` may save someone else's answers, as src/main.stet
// claims.
pub fn State.put_folder(edit self, client_id: Str, year: Year, take folder: Folder) {
  @folders.put((client_id, year), Private(client_id, folder))
}

pub fn State.put_own_folder(edit self, user: User, year: Year, take folder: Folder) {
  @put_folder(user.id, year, folder)
}

pub fn State.add_own_file(edit self, user: User, year: Year, id: Str, take file: SavedFile) {
  @files.insert((user.id, year, id), Private(user.id, file))
}

// A client's answers, for claims. Code gets them from src/access.stet.
pub spec fn State.saved_folder(self, client_id: Str, year: Year) -> Folder {
  @folders.row((client_id, year))?.read(private_rows.read_as(client_id)) else Folder { year }
}

pub const database = saved_state.Database<State>.new()

// What a client may keep for each year.
pub const max_files = 300
pub const max_file_bytes = 500_000_000

// Users sign in with an email address that they've shown is theirs. Their session is in a cookie.
pub const store_options: saved_state.Options = saved_state.Options {
  members: members.Options {
    token_transport: :cookie,
    names: :confirmed_emails,
    // So that an admin who leaves can be removed by another. Any admin can then demote or disable
    // the rest.
    top_role: Role.admin.rank(),
  },
}

pub State is saved_state.Stored {
  keeps_members = true
  keeps_jobs = true
  keeps_files = true
  staff_role = Role.preparer.rank()  // The lowest rank for an export that takes `Staff`.

  // This runs after every change, whichever mutation or job made it. If a rule is broken, nothing
  // is saved. src/store_rules.stet has what each one tests.
  //
  // A `keeps_rule` is also proved of every call, by the line after it. A `guard_rule` is only
  // tested as each change is saved. Those depend on rows that the change doesn't touch, such as
  // every client's answers or all of a year's files, and a proof starts from any saved rows at all.
  // So the calls refuse such changes themselves, and the guard is there in case one forgets.
  fn rules(before: State, after: State, edit tx: saved_state.Tx) {
    // A new table won't compile until it's listed here, so give it its rules.
    State { names: _, checklist: _, years: _, folders: _, files: _, closings: _, reminded: _ } =
      after

    // ## Names and questions

    kept_names = tx.keeps_rule(
      "only a preparer can set someone else's name",
      store_rules.names_are_own_or_by_preparer(before, after, tx),
    )
    proved require kept_names

    kept_questions = tx.keeps_rule(
      "only a preparer can change the questions",
      store_rules.questions_are_by_preparer(before, after, tx),
    )
    proved require kept_questions

    tx.guard_rule(
      "an answered question asks for the same kind of thing",
      store_rules.answered_kinds_stay(before, after),
    )

    // ## Tax years

    kept_year_order = tx.keeps_rule(
      "a preparer sets a client's first year, and starts the next once that's closed",
      store_rules.years_go_in_order(before, after, tx),
    )
    proved require kept_year_order

    kept_past_years = tx.keeps_rule(
      "only a preparer closes or reopens a year, and only the current one",
      store_rules.closings_are_current_and_by_preparer(before, after, tx),
    )
    proved require kept_past_years

    kept_closings = tx.keeps_rule(
      "a closed year keeps the questions that it had",
      store_rules.closings_keep_their_questions(before, after),
    )
    proved require kept_closings

    // ## Answers

    kept_closed_answers = tx.keeps_rule(
      "only an open year's answers change",
      store_rules.answers_are_in_open_years(before, after),
    )
    proved require kept_closed_answers

    kept_owners = tx.keeps_rule(
      "a client's answers stay theirs",
      store_rules.answers_keep_their_owner(before, after),
    )
    proved require kept_owners

    kept_answer_years = tx.keeps_rule(
      "answers stay in the year that they were given for",
      store_rules.answers_keep_their_year(before, after),
    )
    proved require kept_answer_years

    are_allowed = store_rules.answers_change_as_allowed(before, after, edit tx)
    kept_answers = tx.keeps_rule("answers change only as their rules allow", are_allowed)
    proved require kept_answers

    kept_dates = tx.keeps_rule(
      "a new date is in the years 1900 to 2100",
      store_rules.new_dates_are_in_range(before, after),
    )
    proved require kept_dates

    // ## Files

    kept_closed_files = tx.keeps_rule(
      "only an open year's files change",
      store_rules.files_are_in_open_years(before, after),
    )
    proved require kept_closed_files

    kept_own_files = tx.keeps_rule(
      "only a client can add or remove their files",
      store_rules.files_are_own(before, after, tx),
    )
    proved require kept_own_files

    tx.guard_rule(
      "a year's files stay within their limits",
      store_rules.files_are_within_limits(before, after),
    )

    kept_saved_files = tx.keeps_rule(
      "a saved file is never replaced",
      store_rules.no_file_is_replaced(before, after),
    )
    proved require kept_saved_files
  }

  fn invariants(before: State, after: State, edit checks: saved_state.Checks) {
    checks.guard_rule("every answer fits its question", store_rules.answers_fit(before, after))
  }
}
