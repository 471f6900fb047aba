// What a client and their preparer each see of a note.
import test_tabs { css }
import server/scenarios { TestClient }
import ../share/answer { Review }
import ./answers
import ./main { play }
import ./question_details { Details }
import ./questions
import ./reminders
import ./helpers/accounts { invited, new_preparer }
import ./helpers/client_calls { give, own_item, remove_file, send_reply, upload }
import ./helpers/office { landlord, open_office }
import ./helpers/pages { badges, figures, press }
import ./helpers/preparer_calls { deciding, judge }

with scenarios, test_tabs

data WrongYear { pat: TestClient, ann: TestClient, ann_id: Text, id: Text }

// The only question is a document. Ann has added two files, and Pat has sent them back.
fn WrongYear.new() -> WrongYear {
  (pat, (ann, ann_id)) = (new_preparer("pat"), invited("ann"))
  id = pat.send(Server.questions.add(Details { prompt: "Your W-2s", kind: :document }))
  for name in ["acme.pdf", "old.pdf"] { upload(ann, id, name) }
  judge(pat, ann_id, id, :sent_back("Wrong year"))
  WrongYear { pat, ann, ann_id, id }
}

test "an answer stays sent back when one of its files is removed, until another is added" {
  play(() => {
    WrongYear { pat, ann, ann_id, id } = WrongYear()
    old_check = deciding(pat, ann_id, id, :checked)
    remove_file(ann, id, "old.pdf")
    tabs = [ann.open_tab("/"), pat.open_tab("/clients/{ann_id}")]
    for tab in tabs {
      expect figures(tab) == "0 0 1 0" and tab.texts(css(".owed a")) == ["Your W-2s"]
      expect tab.has_text(css(".note"), "Wrong year")
    }

    pat.send(Server.reminders.send(ann_id, 2026))
    expect pat.send(old_check) fails e and e.message.contains("The client has changed this")

    upload(ann, id, "new.pdf")
    for tab in tabs {
      tab.reload()
      expect figures(tab) == "0 1 0 0" and not tab.screen().contains("Wrong year")
    }
  })
}

test "a note outlasts the last file, and takes no reply or decision until there's a new answer" {
  play(() => {
    WrongYear { pat, ann, ann_id, id } = WrongYear()
    for name in ["old.pdf", "acme.pdf"] { remove_file(ann, id, name) }
    (anns, pats) = (ann.open_tab("/"), pat.open_tab("/clients/{ann_id}"))
    for tab in [anns, pats] {
      expect figures(tab) == "0 0 0 1" and tab.has_text(css(".note"), "Wrong year")
    }

    expect badges(anns) == "Needed" and not anns.is_visible("Reply")
    expect badges(pats) == "Not answered" and pats.count(css("#q-{id} button")) == 0
    expect send_reply(ann, id, "It's the right one.") fails e
      and e.message.contains("hasn't been answered")
    for review in [Review.checked, :waiting, :sent_back("Hello?")] {
      expect judge(pat, ann_id, id, review) fails e and e.message.contains("hasn't been answered")
    }

    anns.click("I can't upload this")
    anns.type(css("#q-{id} textarea"), "Sending it by post")
    press(anns, id, "Save")
    pats.reload()
    for tab in [anns, pats] {
      expect figures(tab) == "0 1 0 0" and not tab.screen().contains("Wrong year")
    }
  })
}

test "after a removal, a reply deals with the note, and so does a preparer's decision" {
  is_reply = each(true, false)
  play(() => {
    WrongYear { pat, ann, ann_id, id } = WrongYear()
    tab = ann.open_tab("/")
    tab.click("Remove old.pdf")
    tab.click("Remove")
    if is_reply {
      tab.type("Your reply", "Acme was my only job.")
      tab.click("Reply")
    } else {
      press(pat.open_tab("/clients/{ann_id}"), id, "Take back note")
    }

    expect own_item(ann, id).answer.status() == :to_check
  })
}

type Next = same_answer | change_above | change | check | check_undone | new_note

test "a client sees their reply and its note, until the answer is changed or decided on" {
  next = each(Next.all)
  play(() => {
    office = open_office()
    ((ann, ann_id), id) = (landlord(office, "ann"), office.rent)
    give(ann, id, "18400")
    judge(office.pat, ann_id, id, :sent_back("Does this include the deposit?"))
    tab = ann.open_tab("/")
    tab.type("Your reply", "No, it doesn't")
    tab.click("Reply")
    tab.reload()
    both: List<Text> = [
      "Your preparer: Does this include the deposit?",
      "You replied: No, it doesn't",
    ]
    expect tab.texts(css(".note p")) == both and not tab.is_visible("Reply")
    expect tab.texts(css(".owed a")) == ["The lease", "Any gifts?"]

    match next {
      :same_answer => give(ann, id, "18400")
      :change_above => for entry in ["No", "Yes"] { give(ann, office.rental, entry) }
      :change => give(ann, id, "1840")
      :check => judge(office.pat, ann_id, id, :checked)
      :check_undone => for review in [Review.checked, :waiting] {
        judge(office.pat, ann_id, id, review)
      }
      :new_note => judge(office.pat, ann_id, id, :sent_back("Please add it."))
    }

    tab.reload()
    if next is :same_answer | :change_above {
      expect tab.texts(css(".note p")) == both
    } else {
      sent = ann.post_call(Server.answers.mine())
      expect tab.count(css(".replied")) == 0
      expect not sent.contains("deposit") and not sent.contains("No, it")
    }
  })
}

test "a note shows however many files were removed since, and then with its reply" {
  play(() => {
    WrongYear { pat, ann, ann_id, id } = WrongYear()
    for page in 0..31 { upload(ann, id, "{page}.pdf") }
    judge(pat, ann_id, id, :sent_back("Too many"))
    for page in 0..31 { remove_file(ann, id, "{page}.pdf") }
    expect pat.open_tab("/clients/{ann_id}").is_visible("Note for the client: Too many")
    send_reply(ann, id, "Better?")
    expect ann.open_tab("/").texts(css(".note p"))
      == ["Your preparer: Too many", "You replied: Better?"]
  })
}
