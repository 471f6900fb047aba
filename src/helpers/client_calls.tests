// What a client does, by the calls that their page would make.
import calls { Edit, Seen }
import server/scenarios { TestClient }
import ../../share/answer { Note }
import ../../share/entry { Entry, entry_for }
import ../../share/year { Year }
import ../answers
import ../documents
import ../reviews
import ../sheet { Item }

pub fn own_item(client: TestClient, id: Str) -> Item {
  client.send(Server.answers.mine()).items.first_where(it => it.question.id == id)
    else panic("it doesn't apply")
}

pub fn own_year(client: TestClient) -> Year { client.send(Server.answers.mine()).year }

// The call that a screen which shows `item` would make.
pub fn answering(item: Item, entry: Entry, year: Year = 2026) -> calls.ExportCall<Entry> {
  Server.answers.save(
    year,
    Seen.of(item.question),
    Edit<Entry>.of(entry_for(item.answer.value), entry),
  )
}

pub fn give(client: TestClient, id: Str, entry: Entry) {
  _ = client.send(answering(own_item(client, id), entry, own_year(client)))
}

pub fn pdf(name: Str) -> calls.Upload<20_000_000> {
  calls.Upload<20_000_000> {
    client_file_name: name,
    client_content_type: "application/pdf",
    bytes: concat(["%PDF-1.7 {name}"]),
  }
}

pub fn upload(client: TestClient, id: Str, name: Str) {
  client.send(Server.documents.add(own_year(client), own_item(client, id).question, pdf(name)))
}

pub fn remove_file(client: TestClient, id: Str, name: Str) {
  item = own_item(client, id)
  file = item.answer.files().first_where(it => it.name == name) else panic("no such file")
  client.send(Server.documents.remove(own_year(client), Seen.of(item.question), file.id))
}

pub fn send_reply(client: TestClient, id: Str, text: Note) {
  client.send(
    Server.reviews.reply(own_year(client), Seen.of(own_item(client, id).answer.version(id)), text)
  )
}
