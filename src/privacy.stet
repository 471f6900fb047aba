// Proves that what a client is told doesn't depend on anyone else's answers or files. Nothing calls
// this code.
import calls { CallError, Edit, Seen }
import error
import server/backend { Tx, User }
import server/backend_uploads { SavedFile }
import ../share/answer { Note, Version }
import ../share/entry { Entry }
import ../share/question { Question }
import ../share/year { Year }
import ./access
import ./answers { OwnChecklist }
import ./documents
import ./reviews
import ./roles { Role }
import ./state { State }

// Add a case for each new call of a client's that reads answers or files.
pub type Request =
  | read_checklist(Year?)
  | open_file(client_id: Text, id: Text)
  | answer(Year, Seen<Question>, Edit<Entry>)
  | reply(Year, Seen<Version>, Note)
  | remove_file(Year, Seen<Question>, id: Text)

type Reply = checklist(OwnChecklist) | file(SavedFile) | saved(Entry) | done
type Outcome = replied(Reply) | refused(CallError) | failed(error.Error)

// Two servers that agree on the questions and on this client's own rows give them the same reply or
// refusal, and still agree afterwards.
pub fn others_change_no_reply(
  edit one: State,
  edit other: State,
  edit tx: Tx,
  user: User,
  request: Request,
) -> ProofOnly<Bool> fails nothing {
  proved require user.role < Role.preparer.rank() and agree_for(user.id, one, other)
  claim result

  first = outcome_of(edit one, edit tx, user, request)
  second = outcome_of(edit other, edit tx, user, request)
  proof_only(identical(first, second) and agree_for(user.id, one, other))
}

spec fn agree_for(client_id: Str, one: State, other: State) -> Bool {
  identical(one.checklist, other.checklist)
    and identical(one.years_of(client_id), other.years_of(client_id))
    and (every year: Year {
      identical(one.saved_folder(client_id, year), other.saved_folder(client_id, year))
        and identical(one.closings.row((client_id, year)), other.closings.row((client_id, year)))
    })
    and every key: (Text, Year, Text) {
      if one.files.row(key)?.owner == client_id or other.files.row(key)?.owner == client_id {
        identical(one.files.row(key), other.files.row(key))
      }
    }
}

fn outcome_of(edit db: State, edit tx: Tx, user: User, request: Request) -> Outcome {
  reply = serve(edit db, edit tx, user, request) catch failure {
    return match failure {
      CallError(refusal) => :refused(refusal)
      error.Error(fault) => :failed(fault)
    }
  }

  :replied(reply)
}

fn serve(edit db: State, edit tx: Tx, user: User, request: Request) -> Reply {
  match request {
    :read_checklist(year) => return :checklist(answers.mine(user, db, year))
    :open_file(client_id, id) => return :file(access.file(db, user, client_id, id))
    :answer(year, seen, entry) =>
      return :saved(answers.save(user, edit db, edit tx, year, seen, entry))
    :reply(year, seen, text) => reviews.reply(user, edit db, edit tx, year, seen, text)
    :remove_file(year, seen, id) => documents.remove(user, edit db, edit tx, year, seen, id)
  }

  :done
}
