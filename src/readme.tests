// The steps that README.md gives a newcomer.
import test_tabs { css, open_tab }
import server/scenarios { becomes_true, checkpoint }
import ./main { play }
import ./helpers/accounts { mailed_code, sign_in_by_form }

with scenarios, test_tabs

test "a new office gets from its first question to a client who is ready to start" {
  set_time_limit(2m)
  play(() => {
    office = open_tab("/")
    sign_in_by_form(office, "admin", "a-password")
    for label in ["Questions", "New question"] { office.click(label) }
    office.type("Question", "Do you own a rental?")
    for label in ["Add question", "Add follow-up"] { office.click(label) }
    office.type("Question", "How much rent did you receive?")
    office.type("Kind of answer", "Dollar amount")
    expect office.is_checked("Yes")
    for label in ["Add question", "Clients", "Invite a client"] { office.click(label) }
    office.type("Their name", "Ann")
    office.type("Their email", "ann@example.com")
    since = checkpoint()
    office.click("Send invitation")

    anns = open_tab("/reset#{mailed_code("ann", since)}", browser: "Ann's")
    anns.type("Password", "a-password")
    for label in ["Set password", "Sign in with it"] { anns.click(label) }
    sign_in_by_form(anns, "ann", "a-password")
    anns.click("Yes")
    anns.type(css(".follow-up input"), "18400")
    anns.click("Save")

    office.click(css(".client"))
    expect office.texts(css(".answer")) == ["Yes", "$18,400.00"]
    for row in 1..=2 {
      office.click(css(".item:nth-child({row}) button", text: "Mark checked"))
    }

    office.click("Clients")
    expect office.texts(css(".stage")) == ["Ready to start"]
    expect becomes_true(15s, () => anns.is_visible("You're all set"))
  })
}
