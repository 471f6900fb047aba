// The email that tells a client that they still owe something. It names no question or answer,
// since mail isn't private enough for those.
import calls
import error
import smtp
import server/backend { After, Staff, Tx }
import server/jobs
import server/mail
import ../share/year { Year }
import ./access
import ./account_mail
import ./clients
import ./mail_settings
import ./state { database, State }

const least_gap = 1h

// Each job holds a client's id.
data Reminders {}

Reminders is jobs.Queue { name = "reminders" }

data Reminder { client_id: Text, year: Year }

export mutation send(_: Staff, client_id: Text, year: Year) -> After<Reminder, ()> {
  account_mail.check_can_send()
  After(Reminder { client_id, year })
}

Reminder is backend.Change {
  fn save(self, _: Staff, edit db: State, edit tx: Tx) {
    client = clients.as_client(tx.members.get(@client_id))
    if client.disabled { fail calls.invalid("That client's account is disabled.") }
    if client.invited {
      fail calls.invalid("They haven't chosen a password yet, so invite them again instead.")
    }

    db.check_open(client.id, @year)
    if not access.owes_anything(db, client.id) {
      fail calls.invalid("That client doesn't owe anything now.")
    }

    if db.reminded.get(client.id) is some(last) and tx.now < last + least_gap {
      fail calls.invalid("They were reminded less than an hour ago.")
    }

    db.reminded.put(client.id, tx.now)
    cancel(edit tx, client.id)  // One that's held up would arrive with this one.
    Reminders {}.add(edit tx, client.id, client.id)
  }
}

// Drops any reminder that hasn't gone yet.
pub fn cancel(edit tx: Tx, client_id: Str) { Reminders {}.remove_for(edit tx, client_id) }

// Sends the reminders that are waiting, until the server stops.
pub fn deliver() {
  Reminders {}.run_calls(database, :one_peer, job => mail_to(job.value, job.idempotency_key))
}

// If this fails, it's called again for days, so the reminder may no longer be wanted.
fn mail_to(client_id: Str, key: Str) {
  client = database.members().get(client_id) else return
  db = database.state()
  if not clients.is_current(client) or not access.owes_anything(db, client_id) { return }

  year = db.year_of(client_id)
  address =
    smtp.Address.parse_international(client.name) else fail jobs.give_up(error.other("bad address"))
  mailer = mail_settings.mailer()
  link: Href = "{mail_settings.site_url()}/checklist"
  message = smtp.Mail {
    sender: smtp.Mailbox { name: "", address: mailer.sender },
    to: [smtp.Mailbox { name: "", address }],
    subject: "What we still need for your {year} tax return",
    text: "Your preparer still needs something from you for {year}. Your checklist shows what's left:\n\n{link}\n",
  }

  with mail.Transport = mailer.relay { jobs.require_sent(mail.try_send(key, message)) }
}
