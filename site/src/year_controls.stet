// What a preparer does to a year as a whole.
import calls
import icons { Icon }
import locale
import widgets/dialog
import widgets/toasts
import ../../share/progress { Progress }
import ../../share/year { Year }
import ../../src/clients { Client }
import ../../src/closing { Stamp }
import ../../src/tax_years
import ./layout { YearField }
import ./seen { tracking_marks }

pub view CloseButton(client: Client, tracker: tracking_marks) {
  fn close() {
    // allow(unchecked-edit): no refresh changes `marks_seen`.
    (year, seen) = (client.year, calls.Seen.of(tracker.marks_seen))
    title = "Close {year} for {client.name}?"
    if await dialog.confirm(title, closing_detail(client.progress), accept: "Close the year") {
      await Server.tax_years.close(client.id, year, seen) catch refusal {
        if refusal.code == "changed_elsewhere" { tracker.note_warning() }
        fail refusal
      }
    }
  }

  <button on.click={await close()}><Icon name={icons.lock}/>"Close {client.year}"</button>
}

fn closing_detail(progress: Progress) -> Text {
  effect = "Nothing in it can change unless a preparer reopens it."
  if progress.stage() is :ready { return "Every answer is checked. {effect}" }
  (owed, unchecked) = (how_many(progress.owed()), how_many(progress.to_check))
  "Of its answers, {owed} owed and {unchecked} unchecked, so the year will be marked unfinished. {effect}"
}

fn how_many(count: Int) -> Text {
  if count == 0 { "none is" } else { count.with_noun("is", "are") }
}

pub view ClosedNotice(client: Client, stamp: Stamp, is_past: Bool) {
  live decision = calls.deciding_on(stamp)

  fn start(next: Year) {
    (id, year) = (client.id, client.year)
    if await dialog.confirm(
      "Start {next} for {client.name}?",
      starting_detail(next),
      accept: "Start the year",
    ) {
      await Server.tax_years.start_next(id, year, @decision.seen)
    }
  }

  <div class="card row closed-notice">
    <p class="remark">
      <Icon name={icons.lock}/>"Closed by {stamp.preparer} on {locale.date_time(stamp.at)}."
      if is_past { " It's a past year, so it can't be reopened." }
    </p>
    if not is_past {
      <button on.click={await Server.tax_years.reopen(client.id, client.year, @decision.seen)}>
        <Icon name={icons.lock_open}/>"Reopen {client.year}"
      </button>
      if Year.of(client.year + 1) is some(next) {
        <button on.click={await start(next)}>
          <Icon name={icons.calendar_plus}/>"Start {next}"
        </button>
      }
    }
  </div>
}

pub view StartYearDialog(on.close) {
  fn start(year: Year) {
    ids = await Server.tax_years.due_to_start(year)
    if ids.is_empty() {
      fail calls.invalid("No client is waiting for {year} with {year - 1} closed.", field: "year")
    }

    whom = "{year} for {ids.size.with_noun("client", "clients")}"
    if await dialog.confirm("Start {whom}?", starting_detail(year), accept: "Start the year") {
      // allow(unchecked-edit): `ids` was fetched for this question, and no refresh changes it.
      await Server.tax_years.start_for_all(year, calls.Seen.of(ids))
      toasts.show("You've started {whom}.", kind: :success)
      await on.close()
    }
  }

  <dialog.Dialog aria-label="Start a year" on.close={on.close()}>
    <form on.submit={await start(form)}>
      <hgroup>
        <h2>"Start a year"</h2>
        <p>
          "It starts for every client whose year before it is closed, unless their account is disabled."
        </p>
      </hgroup>
      <YearField label="Tax year to start"/>
      <footer>
        <button type="button" on.click={on.close()}>"Cancel"</button>
        <button class="primary">"Continue"</button>
      </footer>
    </form>
  </dialog.Dialog>
}

fn starting_detail(year: Year) -> Text {
  "This can't be undone. {year} starts blank, and {year - 1} can then be read but never reopened. No mail is sent."
}
