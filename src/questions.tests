import server/scenarios { anonymous }
import ../share/entry { Entry }
import ../share/question { Kind }
import ./clients
import ./main { play }
import ./helpers/accounts { invited, new_client, signed_in }
import ./helpers/client_calls { give }
import ./helpers/office { open_office }
import ./helpers/preparer_calls { judge }
import ./helpers/samples { after }

with scenarios

test "only a preparer can list or change the questions" {
  play(() => {
    (office, ann) = (open_office(), new_client("ann"))
    gifts = office.question(office.gifts)
    expect anonymous().send(Server.questions.list()) fails e and e.kind is :signed_out
    expect ann.send(Server.questions.list()) fails e and e.kind is :forbidden
    expect ann.send(Server.questions.add(Details { prompt: "Why?" })) fails e
      and e.kind is :forbidden
    expect ann.send(Server.questions.set_paused(gifts, true)) fails e and e.kind is :forbidden
    expect ann.send(Server.questions.delete(gifts)) fails e and e.kind is :forbidden
  })
}

test "follow-ups come straight after their parent, and move with it" {
  play(() => {
    office = open_office()
    expect office.prompts() == "Own a rental? Let it out? Rent received? The lease Any gifts?"
    office.pat.send(Server.questions.move(office.question(office.rental), :topic(:other), none))
    office.pat.send(
      Server.questions.move(office.question(office.lease), after(office.let_out), office.rent)
    )
    expect office.prompts() == "Any gifts? Own a rental? Let it out? The lease Rent received?"
  })
}

test "a question can depend on one that was written later, but not on its own branch" {
  play(() => {
    office = open_office()
    rental = office.question(office.rental)
    for parent_id in [office.rental, office.let_out] {
      expect office.pat.send(Server.questions.move(rental, after(parent_id), none)) fails e
        and e.message.contains("can't depend on itself")
    }

    office.pat.send(Server.questions.move(rental, after(office.gifts), none))
    expect office.prompts() == "Any gifts? Own a rental? Let it out? Rent received? The lease"
  })
}

test "no edit leaves a follow-up that nothing can open" {
  play(() => {
    office = open_office()
    expect office.rewrite(office.lease, it => { it.opens_on = [] }) fails e
      and e.message.contains("Tick at least one")
    expect office.rewrite(office.lease, it => { it.parent_id = office.rent }) fails e
      and e.message.contains("picked from a list")
    expect office.rewrite(office.lease, it => { it.parent_id = "gone" }) fails e
      and e.message.contains("has been deleted")
    expect office.rewrite(office.rental, it => {
      (it.kind, it.choices) = (:choice, "One\nTwo")
    }) fails e and e.message == "“Let it out?” is asked after “Yes”, so that has to be a choice."

    expect office.pat.send(Server.questions.delete(office.question(office.rental))) fails e
      and e.message.contains("has follow-ups")
  })
}

test "choices are trimmed, and there have to be two different ones" {
  play(() => {
    office = open_office()
    office.rewrite(office.gifts, it => { (it.kind, it.choices) = (:choice, " Cash \r\n\nGoods") })
    expect office.question(office.gifts).value.options == ["Cash", "Goods"]
    for choices in ["Cash", "Cash\ncash"] {
      expect office.rewrite(office.gifts, it => { it.choices = Text(choices) }) fails e
        and e.field == "choices"
    }
  })
}

test "a question isn't deleted from a screen that's behind" {
  play(() => {
    office = open_office()
    as_it_was = office.question(office.gifts)
    office.rewrite(office.gifts, it => { it.prompt = "Any tips?" })
    expect office.pat.send(Server.questions.delete(as_it_was)) fails e
      and e.code == "changed_elsewhere"
    office.pat.send(Server.questions.delete(office.question(office.gifts)))
    expect office.prompts() == "Own a rental? Let it out? Rent received? The lease"
  })
}

test "the standard questions never replace any that are there" {
  play(() => {
    admin = signed_in("admin")
    admin.send(Server.questions.add_standard())
    expect admin.send(Server.questions.list()).size == 26
    expect admin.send(Server.questions.add_standard()) fails e
      and e.message.contains("empty checklist")
  })
}

test "a text question can't become a document once it has an answer, even while it's paused" {
  is_paused = each(false, true)
  play(() => {
    (office, (ann, ann_id)) = (open_office(), invited("ann"))
    id = office.pat.send(Server.questions.add(Details { prompt: "Your wages?", kind: :text }))
    give(ann, id, "About 9,000")
    judge(office.pat, ann_id, id, :checked)
    office.pat.send(Server.questions.set_paused(office.question(id), is_paused))

    before = office.pat.send(Server.clients.file(ann_id))
    expect office.rewrite(id, it => { (it.prompt, it.kind) = ("Your W-2", :document) }) fails e
      and e.field == "kind"
      and e.message.contains("Add a new question")
    expect office.pat.send(Server.clients.file(ann_id)) == before
  })
}

table entry_of(kind: Kind) -> Entry {
  :yes_no or :choice => "Yes"
  :text or :document => "About 9,000"
  :amount            => "9000"
  :date              => "2026-06-01"
}

type Use = unanswered | answered | retired

test "any kind can become any other until it's answered, and then only one list another" {
  (first, use) = (each(Kind.all), each(Use.all))
  play(() => {
    (office, ann, bo) = (open_office(), new_client("ann"), new_client("bo"))
    give(ann, office.gifts, "Yes")
    for second in Kind.all {
      details = Details {
        prompt: "Well?",
        kind: first,
        choices: "Yes\nNo",
        parent_id: office.gifts,
        opens_on: ["Yes"],
      }

      id = office.pat.send(Server.questions.add(details))
      give(bo, office.gifts, "Yes")
      if use is not :unanswered { give(bo, id, entry_of(first)) }
      if use is :retired { give(bo, office.gifts, "No") }

      office.rewrite(id, it => { (it.kind, it.choices) = (second, "Yes\nNo\nNot sure") }) catch e {
        expect e.field == "kind" and e.message.contains("Add a new question")
      }

      are_lists = first is :yes_no | :choice and second is :yes_no | :choice
      expect office.question(id).value.kind
        == if use is :unanswered or are_lists { second } else { first }
    }
  })
}
