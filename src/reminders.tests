import test_tabs { css }
import server/scenarios { checkpoint, last_as_reply, set_peer, wait }
import ./main { play }
import ./people
import ./helpers/accounts { id_of, invited, signed_in }
import ./helpers/client_calls { give }
import ./helpers/office { open_office }
import ./helpers/preparer_calls { close_year, reopening, set_paused, starting_next }

with scenarios

test "a reminder is mailed at most once an hour, and names no question" with test_tabs {
  play(() => {
    (office, (_, ann_id)) = (open_office(), invited("ann"))
    (tab, since) = (office.pat.open_tab("/clients/{ann_id}"), checkpoint())
    tab.click("Email a reminder")
    wait(50m)
    expect tab.has_text(css("aside"), "Reminded 50 minutes ago")
    tab.click("Email a reminder")
    expect tab.has_text(css("body"), "They were reminded less than an hour ago.")
    tab.close()

    wait(11m)
    office.pat.send(Server.reminders.send(ann_id, 2026))
    wait(1m)
    mails = since.outgoing_calls("MAIL ann@example.com")
    expect mails.size == 2 and last_as_reply(mails).contains("https://app.example/checklist")
    expect not last_as_reply(mails).contains("rental")
  })
}

test "nobody is reminded who owes nothing, or couldn't sign in" {
  play(() => {
    (office, (ann, ann_id)) = (open_office(), invited("ann"))
    for id in [office.rental, office.gifts] { give(ann, id, "No") }
    expect office.pat.send(Server.reminders.send(ann_id, 2026)) fails e
      and e.message.contains("doesn't owe")
    office.pat.send(Server.people.set_disabled(ann_id, true))
    expect office.pat.send(Server.reminders.send(ann_id, 2026)) fails e
      and e.message.contains("disabled")
    office.pat.send(Server.people.invite("Bo", "bo@example.com", :client))
    expect office.pat.send(Server.reminders.send(id_of(office.pat, "bo"), 2026)) fails e
      and e.message.contains("invite them again")
  })
}

test "a reminder that was held up isn't sent to a client who has finished since" {
  play(() => {
    (office, (ann, ann_id)) = (open_office(), invited("ann"))
    set_peer("smtp", :down)
    office.pat.send(Server.reminders.send(ann_id, 2026))
    wait(1m)
    for id in [office.rental, office.gifts] { give(ann, id, "No") }
    expect mails_once_the_relay_is_back() == 0
  })
}

test "a reminder that was held up isn't sent once the year is closed, whatever comes next" {
  next = each("nothing", "reopen", "start")
  play(() => {
    (office, (_, ann_id)) = (open_office(), invited("ann"))
    set_peer("smtp", :down)
    office.pat.send(Server.reminders.send(ann_id, 2026))
    wait(1m)
    close_year(office.pat, ann_id)
    if next == "reopen" { office.pat.send(reopening(office.pat, ann_id)) }
    if next == "start" { office.pat.send(starting_next(office.pat, ann_id)) }
    expect mails_once_the_relay_is_back() == 0
  })
}

type Meanwhile = nothing | answered_one | paused_all | disabled | promoted | reminded_again

test "after an outage, whoever is still a client who owes gets one reminder, and nobody else" {
  meanwhile = each(Meanwhile.all)
  play(() => {
    (office, (ann, ann_id)) = (open_office(), invited("ann"))
    set_peer("smtp", :down)
    office.pat.send(Server.reminders.send(ann_id, 2026))
    wait(61m)
    match meanwhile {
      :nothing => {}
      :answered_one => give(ann, office.gifts, "No")
      :paused_all => for id in [office.rental, office.gifts] { set_paused(office.pat, id, true) }
      :disabled => office.pat.send(Server.people.set_disabled(ann_id, true))
      :promoted => signed_in("admin").send(Server.people.set_role(ann_id, :preparer))
      :reminded_again => office.pat.send(Server.reminders.send(ann_id, 2026))
    }

    owing = office.pat.send(Server.clients.list()).count(it => it.progress.owed() > 0)
    expect mails_once_the_relay_is_back() == owing
  })
}

fn mails_once_the_relay_is_back() -> Int {
  since = checkpoint()
  set_peer("smtp", :ok)
  wait(30m)
  since.outgoing_calls("MAIL ann@example.com").size
}
