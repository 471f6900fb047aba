// What preparers see of their clients.
import calls
import server/backend { Staff }
import server/members { Member }
import ../share/answer { Value }
import ../share/progress { Progress, Stage }
import ../share/year { Year }
import ./access
import ./account
import ./closing { Stamp }
import ./folder { Folder }
import ./last_year
import ./marks { Mark }
import ./roles
import ./sheet { Sheet }
import ./state { database, State }
import ./tally

// A client, and how one of their years stands.
pub data Client {
  key id: Text,
  name: Text,
  email: Text,
  is_invited: Bool,
  year: Year,
  closed: Stamp?,
  stage: Stage,
  progress: Progress,
  last_heard: Moment?,
  last_reminded: Moment?,
}

pub data ClientFile {
  client: Client,
  years: List<Year>,
  sheet: Sheet,

  // By question id. The screen sends these back with "Mark all checked" and with a closing.
  marks: Map<Text, Mark>,

  // The answers from the year before, by question id.
  earlier: Map<Text, Value>,
}

export query list(staff: Staff) -> List<Client> {
  db = database.state()
  database.members().list().items.filter(is_current).map(member => {
    year = db.year_of(member.id)
    describe(db, member, year, access.folder_of(db, staff, member.id, year))
  })
}

export query file(staff: Staff, id: Text, year: Year? = none) -> ClientFile {
  (db, member) = (database.state(), as_client(database.members().get(id)))
  shown = db.year_to_show(id, year)
  (checklist, folder) = (db.checklist_of(id, shown), access.folder_of(db, staff, id, shown))
  whole = Sheet(checklist, folder)
  ClientFile {
    client: describe(db, member, shown, folder),
    years: db.years_of(id).all(),
    sheet: whole,
    marks: marks.all(checklist, folder),
    earlier: match Year.of(shown - 1) {
      none => Map()
      some(last) => last_year.answers(
        db.checklist_of(id, last),
        access.folder_of(db, staff, id, last),
        whole.applying,
      )
    },
  }
}

pub fn as_client(found: Member?) -> Member {
  if found is some(member) and is_client(member) { return member }
  fail calls.not_found("There's no such client.")
}

// A client whose account is disabled has left.
pub fn is_current(member: Member) -> Bool { is_client(member) and not member.disabled }

fn is_client(member: Member) -> Bool { roles.with_rank(member.role) is :client }

fn describe(db: State, member: Member, year: Year, folder: Folder) -> Client {
  closed = db.closings.get((member.id, year))?.stamp
  progress = tally.progress(db.checklist_of(member.id, year), folder)
  events = folder.answers.values().flat_map(answer => answer.history)
  Client {
    id: member.id,
    name: account.name_of(db, member.id),
    email: member.name,
    is_invited: member.invited,
    year,
    closed,
    stage: if closed is none { progress.stage() } else { progress.closed_stage() },
    progress,
    last_heard: events.filter(it => it.what.is_by_client()).map(it => it.at).max(),
    last_reminded: db.reminded.get(member.id),
  }
}
