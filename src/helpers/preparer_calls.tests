// What a preparer does, by the calls that their page would make if it were loaded now. A helper
// that returns an ExportCall doesn't send it, so that a test can send it late, twice or as someone
// else.
import calls { Edit, ExportCall, Seen }
import server/scenarios { TestClient }
import ../../share/answer { Review }
import ../../share/question { Question }
import ../../share/year { Year }
import ../clients
import ../closing { Stamp }
import ../question_details { Details }
import ../questions { Listed }
import ../reviews
import ../tax_years
import ./accounts { id_of }

// ## Questions

fn listed_question(preparer: TestClient, id: Str) -> Listed {
  preparer.send(Server.questions.list()).first_where(it => it.question.id == id)
    else panic("not listed")
}

pub fn seen_question(preparer: TestClient, id: Str) -> Seen<Question> {
  Seen.of(listed_question(preparer, id).question)
}

pub fn rewrite_question(preparer: TestClient, id: Str, change: fn(edit Details)) {
  saved = listed_question(preparer, id).details
  var edited = copy saved
  change(edit edited)
  _ = preparer.send(Server.questions.update(id, Edit.of(saved, edited)))
}

pub fn set_paused(preparer: TestClient, id: Str, is_paused: Bool) {
  preparer.send(Server.questions.set_paused(seen_question(preparer, id), is_paused))
}

// ## Answers

pub fn event_count(preparer: TestClient, client_name: Str, id: Str) -> Int {
  items = preparer.send(Server.clients.file(id_of(preparer, client_name))).sheet.applying
  items.first_where(it => it.question.id == id)?.answer.history.size else panic("it doesn't apply")
}

pub fn deciding(preparer: TestClient, client_id: Str, id: Str, review: Review) -> ExportCall<()> {
  file = preparer.send(Server.clients.file(client_id))
  item = file.sheet.applying.first_where(it => it.question.id == id) else panic("it doesn't apply")
  Server.reviews.decide(client_id, file.client.year, Seen.of(item.answer.version(id)), review)
}

pub fn judge(preparer: TestClient, client_id: Str, id: Str, review: Review) {
  preparer.send(deciding(preparer, client_id, id, review))
}

pub fn checking_all(preparer: TestClient, client_id: Str) -> ExportCall<Int> {
  file = preparer.send(Server.clients.file(client_id))
  var waiting = copy file.marks
  waiting.retain((_, mark) => mark.applies and mark.status is :to_check)
  Server.reviews.check_all(client_id, file.client.year, Seen.of(waiting))
}

// ## Years

pub fn closing_now(preparer: TestClient, client_id: Str) -> ExportCall<()> {
  file = preparer.send(Server.clients.file(client_id))
  Server.tax_years.close(client_id, file.client.year, Seen.of(file.marks))
}

pub fn close_year(preparer: TestClient, client_id: Str) {
  preparer.send(closing_now(preparer, client_id))
}

fn stamp_of(preparer: TestClient, client_id: Str) -> (Year, Seen<Stamp>) {
  client = preparer.send(Server.clients.file(client_id)).client
  (client.year, Seen.of(client.closed else panic("it isn't closed")))
}

pub fn reopening(preparer: TestClient, client_id: Str) -> ExportCall<()> {
  (year, seen) = stamp_of(preparer, client_id)
  Server.tax_years.reopen(client_id, year, seen)
}

pub fn starting_next(preparer: TestClient, client_id: Str) -> ExportCall<()> {
  (year, seen) = stamp_of(preparer, client_id)
  Server.tax_years.start_next(client_id, year, seen)
}

pub fn move_on(preparer: TestClient, client_id: Str) {
  close_year(preparer, client_id)
  preparer.send(starting_next(preparer, client_id))
}

pub fn starting_for_all(preparer: TestClient, year: Year) -> ExportCall<()> {
  Server.tax_years.start_for_all(year, Seen.of(preparer.send(Server.tax_years.due_to_start(year))))
}
