// Checks a client's waiting answers in one go.
import calls
import icons { Icon }
import widgets/dialog
import widgets/toasts
import ../../src/clients { Client }
import ../../src/marks { Mark }
import ../../src/reviews

// `read_ids` has the waiting answers that don't need "I've read it". Only those are checked.
pub view CheckAllButton(client: Client, marks: Map<Text, Mark>, read_ids: List<Text>) {
  fn check_all() {
    // The screen follows changes while the question is open, so this keeps what it asks about.
    (id, year) = (client.id, client.year)
    var confirmed = copy marks
    confirmed.retain((question_id, _) => read_ids.has(question_id))
    unread = client.progress.to_check - confirmed.size
    if confirmed.is_empty() {
      fail calls.invalid("Nothing was checked. {unread_notice(unread)}")
    }

    effect = "Each check is under your name, and can be taken back on its own."
    if await dialog.confirm(
      "Check {answers(confirmed.size)} from {client.name} for {year}?",
      if unread == 0 { effect } else { "{effect} {unread_notice(unread)}" },
      accept: "Check {answers(confirmed.size)}",
    ) {
      // allow(unchecked-edit): `confirmed` has only answers that were read, and no refresh changes it.
      checked = await Server.reviews.check_all(id, year, calls.Seen.of(confirmed))
      toasts.show(outcome(checked, confirmed.size - checked), kind: :success)
    }
  }

  <button class="check-all" on.click={await check_all()}>
    <Icon name={icons.check_check}/>"Mark all checked"
  </button>
}

fn answers(count: Int) -> Text { count.with_noun("answer", "answers") }

fn unread_notice(count: Int) -> Text {
  changed = count.with_noun("answer has", "answers have")
  "{changed} changed since you opened the page, and won't be checked until you press “I've read it”."
}

fn outcome(checked: Int, left: Int) -> Text {
  done = "You've checked {answers(checked)}."
  if left == 0 { done } else { "{done} Someone had already dealt with {left}." }
}
