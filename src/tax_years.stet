// Closing a client's year, reopening it, and starting the next.
import calls { Seen }
import server/backend { Staff, Tx }
import server/members { Members }
import ../share/year { Year, Years }
import ./access
import ./account
import ./checklist { Checklist }
import ./clients
import ./closing { Closing, Stamp }
import ./marks { Mark }
import ./reminders
import ./state { database, State }

// `seen` is from when the preparer's screen was loaded, or from when they were last refused.
export mutation close(
  staff: Staff,
  edit db: State,
  edit tx: Tx,
  client_id: Text,
  year: Year,
  seen: Seen<Map<Text, Mark>>,
) {
  claim keeps_answers(old db, db)
  claim changes_only_closing(client_id, year, old db, db)
  claim if succeeds {
    db.closings.row((client_id, year))?.checklist == (old db).checklist
  }

  // The same questions apply as the preparer saw, and no answer or check differs from theirs, but
  // for an answer that applies and that they've decided on as it is now.
  spec saved = (old db).saved_folder(client_id, year)
  spec applying = saved.applying((old db).checklist)
  claim if succeeds {
    every id in applying {
      seen.value.has(id) or saved.answer(id).is_decided_by(staff.id)
    }
  }

  claim if succeeds {
    every id, mark in seen.value {
      (applying.has(id) and saved.answer(id).is_decided_by(staff.id))
        or (mark.applies == applying.has(id)
          and mark.revision == saved.answer(id).revision
          and mark.status == saved.answer(id).status())
    }
  }

  _ = clients.as_client(tx.members.get(client_id))
  db.check_open(client_id, year)
  folder = access.folder_of(db, staff, client_id, year)
  unseen = closing.unseen_ids(db.checklist, folder, seen.value, staff.id)
  if not unseen.is_empty() {
    fail calls.invalid(
      "{year} wasn't closed. Please look again at what has changed since you saw it: {name_some(db.checklist, unseen)}."
    ).with_code("changed_elsewhere")
  }

  stamp = Stamp { id: tx.new_id(), preparer: account.name_of(db, staff.id), at: tx.now }
  db.closings.insert((client_id, year), Closing { stamp, checklist: db.checklist })
  reminders.cancel(edit tx, client_id)
}

// A notice has room for only a few.
fn name_some(checklist: Checklist, ids: [Text]) -> Text {
  names = ids[..min(ids.size, 3)].map(id => {
    checklist.get(id).map(question => "“{question.prompt}”") else "a deleted question"
  })

  more = ids.size - names.size
  if more == 0 { names.join(", ") } else { "{names.join(", ")} and {more} more" }
}

// The year's answers never left their rows, so they're now read under today's questions.
export mutation reopen(
  _: Staff,
  edit db: State,
  edit tx: Tx,
  client_id: Text,
  year: Year,
  seen: Seen<Stamp>,
) {
  claim keeps_answers(old db, db)
  claim changes_only_closing(client_id, year, old db, db)
  claim if succeeds { db.is_open(client_id, year) }

  _ = clients.as_client(tx.members.get(client_id))
  check_closed_as_seen(db, client_id, year, seen)
  db.closings.remove((client_id, year))
}

// `year` is the closed one, which becomes a past year.
export mutation start_next(
  _: Staff,
  edit db: State,
  edit tx: Tx,
  client_id: Text,
  year: Year,
  seen: Seen<Stamp>,
) {
  claim keeps_answers(old db, db)
  claim db.years.differs_only_at(old db.years, client_id)
  claim if succeeds {
    (old db).year_of(client_id) == year and db.year_of(client_id) == year + 1
  }

  _ = clients.as_client(tx.members.get(client_id))
  check_closed_as_seen(db, client_id, year, seen)
  next = Year.of(year + 1) else fail calls.invalid("{year} is the last year that can be started.")
  db.years.put(client_id, Years { ..db.years_of(client_id), current: next })
}

// The ids of the clients for whom `start_for_all` would start this year.
export query due_to_start(_: Staff, year: Year) -> List<Text> {
  due_ids(database.state(), database.members(), year)
}

// This can't be undone, so it's only for the clients that the preparer was told of.
export mutation start_for_all(
  _: Staff,
  edit db: State,
  edit tx: Tx,
  year: Year,
  seen: Seen<List<Text>>,
) {
  claim keeps_answers(old db, db)
  claim if succeeds {
    every id: Text {
      if seen.value.has(id) {
        is_due(old db, id, year) and db.year_of(id) == year
      } else {
        db.years_of(id) == (old db).years_of(id)
      }
    }
  }

  ids = due_ids(db, tx.members, year)
  seen.check_unchanged(
    ids,
    "The clients whose {year - 1} is closed have changed since you were told. Please try again.",
  )
  for id in ids { db.years.put(id, Years { ..db.years_of(id), current: year }) }
}

fn due_ids(db: State, everyone: Members, year: Year) -> List<Text> {
  claim every id in result { is_due(db, id, year) }

  everyone.list().items
    .filter(clients.is_current)
    .map(member => member.id)
    .filter(id => is_due(db, id, year))
}

fn is_due(db: State, client_id: Str, year: Year) -> Bool {
  current = db.year_of(client_id)
  current + 1 == year and not db.is_open(client_id, current)
}

fn check_closed_as_seen(db: State, client_id: Str, year: Year, seen: Seen<Stamp>) {
  saved =
    db.closings.get((client_id, year)) else fail calls.invalid("The tax year {year} isn't closed.")
  if year != db.year_of(client_id) {
    fail calls.invalid("The year after {year} has already been started.")
  }

  seen.check_unchanged(
    saved.stamp,
    "That year has been reopened and closed again since you saw it.",
  )
}

// Whether every answer, check, note and file is just as it was, for every client and year.
spec fn keeps_answers(before: State, after: State) -> Bool {
  identical(after.folders, before.folders) and identical(after.files, before.files)
}

spec fn changes_only_closing(client_id: Text, year: Year, before: State, after: State) -> Bool {
  after.closings.differs_only_at(before.closings, (client_id, year))
    and identical(after.years, before.years)
}
