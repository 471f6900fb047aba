// What preparers see of their clients.
import calls
import server/backend { Staff }
import server/members { Member }
import ../share/progress { Progress }
import ../share/year { Year }
import ./access
import ./account
import ./folder { Folder }
import ./roles
import ./sheet { Sheet }
import ./state { database, State }
import ./tally

pub data Client {
  key id: Text,
  name: Text,
  email: Text,
  is_invited: Bool,
  year: Year,
  progress: Progress,
  last_heard: Moment?,
  last_reminded: Moment?,
}

pub data ClientFile { client: Client, sheet: Sheet }

export query list(staff: Staff) -> List<Client> {
  db = database.state()
  current = database.members().list().items.filter(is_current)
  current.map(
    member => describe(db, member, access.folder_of(db, staff, member.id, db.year_of(member.id)))
  )
}

export query file(staff: Staff, id: Text) -> ClientFile {
  (db, member) = (database.state(), as_client(database.members().get(id)))
  folder = access.folder_of(db, staff, id, db.year_of(id))
  ClientFile { client: describe(db, member, folder), sheet: Sheet(db.checklist, folder) }
}

pub fn as_client(found: Member?) -> Member {
  if found is some(member) and is_client(member) { return member }
  fail calls.not_found("There's no such client.")
}

// A client whose account is disabled has left.
pub fn is_current(member: Member) -> Bool { is_client(member) and not member.disabled }

fn is_client(member: Member) -> Bool { roles.with_rank(member.role) is :client }

fn describe(db: State, member: Member, folder: Folder) -> Client {
  events = folder.answers.values().flat_map(answer => answer.history)
  Client {
    id: member.id,
    name: account.name_of(db, member.id),
    email: member.name,
    is_invited: member.invited,
    year: db.year_of(member.id),
    progress: tally.progress(db.checklist, folder),
    last_heard: events.filter(it => it.what.is_by_client()).map(it => it.at).max(),
    last_reminded: db.reminded.get(member.id),
  }
}
