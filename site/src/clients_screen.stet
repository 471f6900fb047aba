// The preparer's list, which shows who is ready to start and who still owes answers.
import avatar { Avatar }
import fields
import icons { Icon }
import extra/data_table { DataTable, FilterOption, Query, column }
import widgets/dialog
import widgets/relative_time { RelativeTime }
import widgets/toasts
import ../../share/progress { Stage }
import ../../src/clients { Client }
import ../../src/people
import ./badges { StageBadge }
import ./layout { Field, Shell, YearField }
import ./sheet_parts { ProgressBar }
import ./year_controls { StartYearDialog }

// The table sorts and filters by fields, so this has one for each column.
data Row { client: Client, stage: Stage, to_check: Int, owed: Int }

Row is fields.Fields

fn Row.new(client: Client) -> Row {
  Client { stage, progress, .. } = client
  if stage.is_closed() { return Row { client, stage, to_check: 0, owed: 0 } }
  Row { client, stage, to_check: progress.to_check, owed: progress.owed() }
}

const columns = [
  column("client.name", "Client", also_shows: ["client.email"]),
  column("client.year", "Year"),
  column("stage", "Status", options: Stage.all.map(it => FilterOption {
    value: it.name,
    label: it.title,
  })),
  column("client.progress.checked", "Checked", searchable: false),
  column("to_check", "To check", searchable: false),
  column("owed", "Still owed", searchable: false),
  column("client.last_heard", "Last heard", searchable: false),
]

view ClientsScreen(
  edit search: Text = "",
  edit filter: Text = "",
  edit sort: Text = "",
  edit page: Int = 1,
  edit page_size: Int = 25,
) at "/clients" in Shell {
  live everyone = await Server.clients.list()
  live rows = @everyone.map(client => Row(client))
  live query = Query {
    search: @search,
    filter: @filter,
    sort: @sort,
    page: @page,
    page_size: @page_size,
  }

  live table = data_table.table(
    @rows,
    row => row.client.id,
    columns,
    @query,
    default_sort: "stage,client.name",
    on.query: (@search, @filter, @sort, @page, @page_size) = value.parts(),
  )
  var is_inviting = false
  var is_starting = false

  <title>"Clients"</title>
  <main class="flow">
    <header>
      <hgroup>
        <h1>"Clients"</h1>
        <p>"A client is ready once every question that applies to them is checked."</p>
      </hgroup>
      <div class="row">
        <button on.click={@is_starting = true}>
          <Icon name={icons.calendar_plus}/>"Start a year"
        </button>
        <button class="primary" on.click={@is_inviting = true}>
          <Icon name={icons.user_round_plus}/>"Invite a client"
        </button>
      </div>
    </header>
    if @rows.is_empty() {
      <NoClients/>
    } else {
      <dl class="stats">
        for stage in Stage.all if not stage.is_closed() {
          <div><dt>{stage.title}</dt><dd>"{@rows.count(row => row.stage == stage)}"</dd></div>
        }
        <div><dt>"Closed"</dt><dd>"{@rows.count(row => row.stage.is_closed())}"</dd></div>
      </dl>
      <DataTable table={@table} label="Clients" cell={Cell}/>
    }
    if @is_inviting { <InviteDialog on.close={@is_inviting = false}/> }
    if @is_starting { <StartYearDialog on.close={@is_starting = false}/> }
  </main>
}

view Cell(row: Row, field: Text) {
  client = row.client

  match field {
    "client.name" => <a class="row-link client" href="/clients/{client.id}">
      <Avatar name={client.name}/>
      <span><strong>{client.name}</strong><small class="muted">{client.email}</small></span>
    </a>
    "client.year" => "{client.year}"
    "stage" => <StageBadge stage={row.stage}/>
    "client.progress.checked" => <div class="progress-cell">
      <ProgressBar progress={client.progress}/>
      <span>"{client.progress.checked} of {client.progress.total()}"</span>
    </div>
    "to_check" => "{row.to_check}"
    "owed" => "{row.owed}"
    else => <LastHeard client={client}/>
  }
}

view LastHeard(client: Client) {
  if client.last_heard is some(at) {
    <RelativeTime at={at} is_past={true}/>
  } else {
    <span class="muted">
      if client.is_invited { "Invited" } else { "Not yet" }
    </span>
  }
}

view NoClients() {
  <div class="empty">
    <Icon name={icons.users_round}/>
    <h2>"No clients yet"</h2>
    <p>
      "First " <a href="/questions">"write your questions"</a> ", and then invite your clients."
    </p>
  </div>
}

view InviteDialog(on.close) {
  <dialog.Dialog aria-label="Invite a client" on.close={on.close()}>
    <form
      on.submit={
        await Server.people.invite(form)
        toasts.show("The invitation is on its way.", kind: :success)
        await on.close()
      }
    >
      <hgroup>
        <h2>"Invite a client"</h2><p>"They'll get an email with a link to choose a password."</p>
      </hgroup>
      <Field label="Their name" name="name" required autocomplete="off"/>
      <Field label="Their email" name="email" type="email" required autocomplete="off"/>
      <YearField label="Their first tax year"/>
      <input type="hidden" name="role" value="client"/>
      <footer>
        <button type="button" on.click={on.close()}>"Cancel"</button>
        <button class="primary">"Send invitation"</button>
      </footer>
    </form>
  </dialog.Dialog>
}
