// Checking an answer, sending it back, and the client's reply to that.
import calls { Seen }
import server/backend { Staff, Tx, User }
import ../share/answer { Note, Review, Version }
import ../share/year { Year }
import ./access
import ./account
import ./clients
import ./folder { Preparer, is_checked_copy }
import ./marks { Mark, mark_of }
import ./state { State }
import ./visible_text

// With `:waiting`, this takes back a check or a note.
export mutation decide(
  staff: Staff,
  edit db: State,
  edit tx: Tx,
  client_id: Text,
  year: Year,
  seen: Seen<Version>,
  review: Review,
) {
  claim if succeeds { (old db).is_open(client_id, year) }

  // A decision is saved only on the very answer that the preparer names, as it's saved now.
  spec id = seen.value.question_id
  claim if succeeds {
    (old db).saved_folder(client_id, year).answer(id).revision == seen.value.revision
      and (old db).saved_folder(client_id, year).answer(id).review == seen.value.review
      and db.saved_folder(client_id, year).answer(id).review == review
      and db.saved_folder(client_id, year).answer(id).is_decided_by(staff.id)
  }

  // Nothing that the preparer didn't name is checked along with it, for any client or year.
  claim every key: (Text, Year) {
    every other: Text {
      (key.0 == client_id and key.1 == year and other == id)
        or identical(
          db.saved_folder(key.0, key.1).answer(other),
          (old db).saved_folder(key.0, key.1).answer(other),
        )
    }
  }

  _ = clients.as_client(tx.members.get(client_id))
  access.check_not_own(tx, client_id)
  db.check_open(client_id, year)
  if review is :sent_back(note) { visible_text.check_shows(note, "note") }
  var folder = access.folder_of(db, staff, client_id, year)
  Version { question_id, revision, .. } = seen.value
  current = folder.answer(question_id).version(question_id)
  folder.review(db.checklist, question_id, review, revision, as_preparer(db, staff), tx.now)

  // That has refused any change of the client's, so what differs now is a preparer's doing.
  seen.check_unchanged(current, "Someone has reviewed that answer since you saw it.")
  db.put_folder(client_id, year, folder)
}

// Checks the answers that the preparer confirmed, which `seen` has by question id. Returns how many
// it checked.
export mutation check_all(
  staff: Staff,
  edit db: State,
  edit tx: Tx,
  client_id: Text,
  year: Year,
  seen: Seen<Map<Text, Mark>>,
) -> Int {
  spec was = (old db).saved_folder(client_id, year)
  claim if succeeds { (old db).is_open(client_id, year) }
  claim if succeeds {
    every id, mark in seen.value { was.answer(id).revision == mark.revision }
  }

  // It checks and counts just the named answers that are still waiting as the preparer saw them.
  spec due = seen.value.keys().filter(id => {
    was.applying((old db).checklist).has(id)
      and was.answer(id).status() is :to_check
      and seen.value.get(id) == mark_of(was.answer(id), true)
  })

  claim if succeeds {
    result == due.size and every id in due {
      is_checked_copy(db.saved_folder(client_id, year).answer(id), was.answer(id))
    }
  }

  // Nothing changes, for any client or year, but a named answer that was waiting and is unchanged.
  claim identical(db.files, old db.files) and identical(db.closings, old db.closings)
  claim every key: (Text, Year) {
    every id: Text {
      before = (old db).saved_folder(key.0, key.1).answer(id)
      identical(db.saved_folder(key.0, key.1).answer(id), before)
        or (key.0 == client_id
          and key.1 == year
          and due.has(id)
          and before.review is :waiting
          and seen.value.get(id)?.revision == before.revision)
    }
  }

  _ = clients.as_client(tx.members.get(client_id))
  access.check_not_own(tx, client_id)
  db.check_open(client_id, year)
  var folder = access.folder_of(db, staff, client_id, year)
  if seen.value.any((id, mark) => folder.answer(id).revision != mark.revision) {
    fail calls.invalid(
      "The client has changed an answer since you saw it, so none was checked. Please read it again."
    ).with_code("changed_elsewhere")
  }

  // Any other difference is a preparer's doing, such as a note, and that's left to stand.
  applying = folder.applying(db.checklist)
  ids = seen.value.keys().filter(id => {
    answer = folder.answer(id)
    applying.has(id)
      and answer.status() is :to_check
      and seen.value.get(id) == mark_of(answer, true)
  })

  prove ids == due
  if ids.is_empty() { return 0 }
  folder.check_each(db.checklist, ids, as_preparer(db, staff), tx.now)
  spec checked = folder
  db.put_folder(client_id, year, folder)
  prove identical(db.saved_folder(client_id, year), checked)
  ids.size
}

fn as_preparer(db: State, staff: Staff) -> Preparer {
  Preparer { id: staff.id, name: account.name_of(db, staff.id) }
}

export mutation reply(
  user: User,
  edit db: State,
  edit tx: Tx,
  year: Year,
  seen: Seen<Version>,
  text: Note,
) {
  claim if succeeds { (old db).is_open(user.id, year) }
  claim if succeeds {
    (old db).saved_folder(user.id, year).answer(seen.value.question_id).review == seen.value.review
      and db.saved_folder(user.id, year).answer(seen.value.question_id).history.last()?.what
        == :replied(text)
  }

  visible_text.check_shows(text, "text")
  var folder = access.own_open_folder(db, user, year)
  id = seen.value.question_id

  // This comes first, or the refusal would tell a client how a retired answer was judged.
  folder.check_applies(db.checklist, id)
  seen.check_unchanged(folder.answer(id).version(id))
  folder.reply(db.checklist, id, text, tx.now)
  db.put_own_folder(user, year, folder)
}
