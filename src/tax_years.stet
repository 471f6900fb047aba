// Closing a client's year, reopening it, and starting the next.
import calls { Seen }
import server/backend { Staff, Tx }
import ../share/year { Year, Years }
import ./access
import ./account
import ./clients
import ./closing { Closing, Mark, Stamp }
import ./reminders
import ./state { State }

export mutation close(
  staff: Staff,
  edit db: State,
  edit tx: Tx,
  client_id: Text,
  year: Year,
  seen: Seen<Map<Text, Mark>>,
) {
  claim keeps_answers(old db, db)
  claim if succeeds {
    db.closings.row((client_id, year))?.checklist == (old db).checklist
  }

  // The same questions apply as the preparer saw, and no answer or check differs from theirs.
  spec saved = (old db).saved_folder(client_id, year)
  spec applying = saved.applying((old db).checklist)
  claim if succeeds {
    (every id in applying { seen.value.has(id) }) and every id, mark in seen.value {
      mark.applies == applying.has(id)
        and mark.revision == saved.answer(id).revision
        and mark.status == saved.answer(id).status()
    }
  }

  _ = clients.as_client(tx.members.get(client_id))
  db.check_open(client_id, year)
  seen.check_unchanged(
    closing.marks(db.checklist, access.folder_of(db, staff, client_id, year)),
    "An answer, a check or the questions have changed since you saw them. Please look again.",
  )

  stamp = Stamp { id: tx.new_id(), preparer: account.name_of(db, staff.id), at: tx.now }
  db.closings.insert((client_id, year), Closing { stamp, checklist: db.checklist })
  reminders.cancel(edit tx, client_id)
}

// The year's answers never left their rows, so they're now read under today's questions.
export mutation reopen(
  _: Staff,
  edit db: State,
  edit tx: Tx,
  client_id: Text,
  year: Year,
  seen: Seen<Stamp>,
) {
  claim keeps_answers(old db, db)
  claim if succeeds { db.is_open(client_id, year) }

  _ = clients.as_client(tx.members.get(client_id))
  check_closed_as_seen(db, client_id, year, seen)
  db.closings.remove((client_id, year))
}

// `year` is the closed one, which becomes a past year.
export mutation start_next(
  _: Staff,
  edit db: State,
  edit tx: Tx,
  client_id: Text,
  year: Year,
  seen: Seen<Stamp>,
) {
  claim keeps_answers(old db, db)
  claim if succeeds {
    (old db).year_of(client_id) == year and db.year_of(client_id) == year + 1
  }

  _ = clients.as_client(tx.members.get(client_id))
  check_closed_as_seen(db, client_id, year, seen)
  next = Year.of(year + 1) else fail calls.invalid("{year} is the last year that can be started.")
  db.years.put(client_id, Years { ..db.years_of(client_id), current: next })
}

fn check_closed_as_seen(db: State, client_id: Str, year: Year, seen: Seen<Stamp>) {
  saved =
    db.closings.get((client_id, year)) else fail calls.invalid("The tax year {year} isn't closed.")
  if year != db.year_of(client_id) {
    fail calls.invalid("The year after {year} has already been started.")
  }

  seen.check_unchanged(
    saved.stamp,
    "That year has been reopened and closed again since you saw it.",
  )
}

// Whether every answer, check, note and file is just as it was, for every client and year.
spec fn keeps_answers(before: State, after: State) -> Bool {
  identical(after.folders, before.folders) and identical(after.files, before.files)
}
