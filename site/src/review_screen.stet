// One client's answers, for a preparer to check or send back.
import icons { Icon }
import widgets/relative_time { RelativeTime }
import widgets/tabs
import widgets/toasts
import ../../share/year { Year }
import ../../src/clients { Client, ClientFile }
import ../../src/reminders
import ../../src/sheet { Item, Sheet }
import ./badges { StageBadge }
import ./check_all_button { CheckAllButton }
import ./layout { Shell }
import ./review_row { ClosedRow, RetiredRow, ReviewRow }
import ./seen { tracking_marks, tracking_reads }
import ./sheet_parts { LastYearsAnswer, OwedCard, ProgressCard, Topics, YearLinks }
import ./year_controls { CloseButton, ClosedNotice }

table Showing | title: Str | if_empty: Str {
  everything  | "All"      | "No questions apply to this client."
  to_check    | "To check" | "Nothing is waiting for you."
  owed        | "Owed"     | "This client owes nothing."
  retired     | "Retired"  | "None of this client's answers has been retired."
}

fn Showing.items(self, sheet: Sheet) -> List<Item> {
  match self {
    :everything => sheet.applying
    :to_check => sheet.applying.filter(item => item.answer.status() is :to_check)
    :owed => sheet.applying.filter(item => item.answer.status().is_owed())
    :retired => sheet.retired
  }
}

view ReviewScreen(id: Text, edit show: Showing = :everything) at "/clients/{id}" in Shell {
  live file = await Server.clients.file(id)

  <ClientYear file={@file} show={edit @show}/>
}

view PastYearScreen(
  id: Text,
  year: Year,
  edit show: Showing = :everything,
) at "/clients/{id}/{year}" in Shell {
  live file = await Server.clients.file(id, year)

  <ClientYear file={@file} show={edit @show}/>
}

view ClientYear(file: ClientFile, edit show: Showing) {
  live client = file.client
  live is_open = @client.closed is none
  live reads = tracking_reads(@client.year, file.sheet)
  live mark_tracker = tracking_marks(@client.year, file.marks)

  // In a closed year, nothing is owed or waiting to be checked.
  live offered = Showing.all.filter(it => @is_open or it is :everything | :retired)
  live showing = if @offered.has(@show) { @show } else { Showing.everything }
  live items = @showing.items(file.sheet)
  live read_ids = Showing.to_check.items(file.sheet)
    .filter(item => @reads.is_read(item))
    .map(item => item.question.id)

  <title>"{@client.name}, {@client.year}"</title>
  <main class="flow">
    <header>
      <hgroup>
        <p class="year">"Tax year {@client.year}"</p><h1>{@client.name}</h1><p>{@client.email}</p>
      </hgroup>
      <div class="row">
        <StageBadge stage={@client.stage}/>
        if @is_open {
          <CloseButton key={@client.year} client={@client} tracker={@mark_tracker}/>
        }
      </div>
    </header>
    <YearLinks years={file.years} shown={@client.year} path="/clients/{@client.id}"/>
    if @client.closed is some(stamp) {
      <ClosedNotice
        key={@client.year}
        client={@client}
        stamp={stamp}
        is_past={@client.year != file.years.last()}
      />
    }
    <div class="sheet-layout">
      <aside class="stack">
        if @is_open {
          <ProgressCard progress={@client.progress}/>
          <OwedCard title="Still owed" items={file.sheet.applying} on.jump={@show = :everything}>
            <RemindButton client={@client}/>
          </OwedCard>
        } else {
          <ProgressCard progress={@client.progress} to_check_label="Not checked"/>
        }
      </aside>
      <div class="stack">
        <tabs.Tabs
          id="answers"
          aria-label="Answers"
          items={@offered}
          selected={@showing}
          on.select={@show = value}
        >
          view label(tab) { "{tab.title} ({tab.items(file.sheet).size})" }
        </tabs.Tabs>
        <tabs.Panel id="answers" class="topics">
          if @items.is_empty() {
            <p class="empty">{@showing.if_empty}</p>
          } else if @showing is :retired {
            <p class="muted remark">
              <Icon name={icons.archive}/>
              "These questions no longer apply. Their answers are kept, and never counted."
            </p>
          }
          if @is_open and @client.progress.to_check > 0 and @showing is :everything | :to_check {
            <CheckAllButton client={@client} marks={file.marks} read_ids={@read_ids}/>
          }
          <Topics items={@items}>
            view row(item) {
              if @showing is :retired {
                <RetiredRow client_id={@client.id} item={item}/>
              } else if not @is_open {
                <ClosedRow client_id={@client.id} item={item}/>
              } else {
                <ReviewRow
                  client_id={@client.id}
                  year={@client.year}
                  item={item}
                  is_read={@reads.is_read(item)}
                  on.read={@reads.note_read(item)}
                />
              }
              <LastYearsAnswer
                client_id={@client.id}
                year={@client.year}
                value={copy file.earlier.get(item.question.id)}
              />
            }
          </Topics>
        </tabs.Panel>
      </div>
    </div>
  </main>
}

view RemindButton(client: Client) {
  <button
    on.click={
      await Server.reminders.send(client.id, client.year)
      toasts.show("A reminder is on its way to {client.email}.", kind: :success)
    }
  >
    <Icon name={icons.mail}/>"Email a reminder"
  </button>
  if client.last_reminded is some(at) {
    <small class="muted">"Reminded " <RelativeTime at={at} is_past={true}/></small>
  }
}
