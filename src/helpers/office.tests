// An office with five questions of its own, for scenes that don't need the standard ones.
import calls { Edit, Seen }
import server/scenarios { TestClient }
import ../../share/question { Kind, Prompt, Question }
import ../account
import ../documents
import ../question_details { Details }
import ../questions
import ../state { UserName }
import ./accounts { invited, new_preparer }
import ./client_calls { give, own_item, own_year, send_reply, upload }
import ./preparer_calls { checking_all, judge, rewrite_question, seen_question }

// A preparer, and the ids of the questions that they've written.
pub data Office {
  pat: TestClient,
  rental: Text,
  let_out: Text,
  rent: Text,
  lease: Text,
  gifts: Text,
}

// Own a rental?
//   Yes: Let it out?
//     Yes: Rent received?
//     Yes: The lease
// Any gifts?
pub fn open_office() -> Office {
  pat = new_preparer("pat")
  rental = pat.send(Server.questions.add(Details { prompt: "Own a rental?", topic: :property }))
  gifts = pat.send(Server.questions.add(Details { prompt: "Any gifts?", topic: :deductions }))
  let_out = add_follow_up(pat, rental, "Let it out?", :yes_no)
  rent = add_follow_up(pat, let_out, "Rent received?", :amount)
  lease = add_follow_up(pat, let_out, "The lease", :document)
  Office { pat, rental, let_out, rent, lease, gifts }
}

fn add_follow_up(preparer: TestClient, parent_id: Str, prompt: Prompt, kind: Kind) -> Text {
  preparer.send(Server.questions.add(Details { prompt, kind, parent_id, opens_on: ["Yes"] }))
}

pub fn Office.question(self, id: Str) -> Seen<Question> { seen_question(@pat, id) }

pub fn Office.rewrite(self, id: Str, change: fn(edit Details)) {
  rewrite_question(@pat, id, change)
}

pub fn Office.prompts(self) -> Text {
  @pat.send(Server.questions.list()).map(it => Text(it.question.prompt)).join(" ")
}

// Returns a client to whom every question applies, and their id.
pub fn landlord(office: Office, name: Str) -> (TestClient, Text) {
  (client, id) = invited(name)
  for question_id in [office.rental, office.let_out] { give(client, question_id, "Yes") }
  (client, id)
}

// Sends an example of each call, and leaves the client with an answer, a note and a file that have
// their name in them.
pub fn use_every_feature(preparer: TestClient, client: TestClient, client_id: Str, name: Str) {
  [rental, let_out, _, id, ..] = preparer.send(Server.questions.list()).map(it => it.question.id)
    else panic("open_office writes those")
  for parent_id in [rental, let_out] { give(client, parent_id, "Yes") }
  question = Seen.of(own_item(client, id).question)

  give(client, id, "{name} has lost it")
  judge(preparer, client_id, id, :checked)
  _ = preparer.send(checking_all(preparer, client_id))
  judge(preparer, client_id, id, :sent_back("Look again, {name}"))
  send_reply(client, id, "{name} will")
  for page in 1..=2 { upload(client, id, "{name}-{page}.pdf") }
  client.send(
    Server.documents.remove(own_year(client), question, own_item(client, id).answer.files()[0].id)
  )
  new_name = UserName.of("{name} Lee") else panic("that's short enough")
  _ = client.send(Server.account.rename(Edit.of(client.send(Server.account.my_name()), new_name)))
}
