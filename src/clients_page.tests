// The preparer's list of clients.
import test_tabs { BrowserTab, css }
import server/scenarios { TestClient, becomes_true, wait }
import ./main { play }
import ./questions
import ./helpers/accounts { invited, new_preparer, signed_in }
import ./helpers/client_calls { give, upload }
import ./helpers/preparer_calls { judge }

with scenarios, test_tabs

// These are the standard questions that everyone is asked, after their marital status.
const for_everyone = [
  "moved", "dependents", "employed", "freelance", "invested", "mortgage", "rental", "charity",
  "estimated",
]

// Gives the office a client at each stage, and returns its preparer.
fn busy_office() -> TestClient {
  pat = new_preparer("pat")
  pat.send(Server.questions.add_standard())
  _ = invited("amara")

  (walter, walter_id) = invited("walter")
  give(walter, "status", "Widowed")
  judge(pat, walter_id, "status", :checked)
  for id in for_everyone {
    give(walter, id, "No")
    judge(pat, walter_id, id, :checked)
  }

  (dev, dev_id) = invited("dev")
  give(dev, "moved", "Yes")
  wait(2h)
  judge(pat, dev_id, "moved", :checked)

  (maria, maria_id) = invited("maria")
  give(maria, "status", "Married")
  give(maria, "spouse", "Daniel Okafor")
  for id in ["employed", "rental", "repairs"] { give(maria, id, "Yes") }
  upload(maria, "w2", "W-2 Riverside Clinic.pdf")
  give(maria, "rent", "18400")
  for id in ["status", "employed", "rental"] { judge(pat, maria_id, id, :checked) }
  judge(pat, maria_id, "rent", :sent_back("Does this include the deposit that you kept?"))
  pat
}

fn column(tab: BrowserTab, number: Int) -> List<Text> {
  tab.texts(css("tbody tr > :nth-child({number})"))
}

test "the list puts those who are ready first, and follows a change" {
  play(() => {
    tab = busy_office().open_tab("/")
    expect tab.texts(css(".client strong")) == ["walter", "maria", "dev", "amara"]
    expect tab.texts(css(".stage"))
      == ["Ready to start", "Answers to check", "Waiting on client", "Not started"]
    expect column(tab, 4) == ["10 of 10", "3 of 15", "1 of 12", "0 of 10"]
    expect column(tab, 5) == ["0", "3", "0", "0"]
    expect column(tab, 6) == ["0", "9", "11", "10"]
    expect column(tab, 7) == ["2 hours ago", "now", "2 hours ago", "Not yet"]
    expect tab.texts(css(".stats dd")) == ["1", "1", "1", "1", "0"]

    give(signed_in("walter"), "rental", "Yes")
    expect becomes_true(15s, () => tab.texts(css(".stats dd")) == ["0", "2", "1", "1", "0"])
    tab.type("Search", "wal")
    wait(1s)
    expect column(tab, 4) == ["9 of 12"] and column(tab, 7) == ["now"]
    tab.click(css(".client"))
    expect tab.texts(css("h1")) == ["walter"]
  })
}

test "a preparer invites a client, who is listed at once" {
  play(() => {
    tab = new_preparer("sam").open_tab("/")
    expect tab.is_visible("No clients yet")
    tab.click("Invite a client")
    tab.type("Their name", "Ann Lee")
    tab.type("Their email", "ann@example.com")
    tab.click("Send invitation")
    expect tab.texts(css(".client strong")) == ["Ann Lee"] and column(tab, 7) == ["Invited"]
  })
}
