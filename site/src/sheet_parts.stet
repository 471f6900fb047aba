// The parts of a checklist that its client and their preparer both see.
import icons { Icon }
import locale
import ../../share/answer { Attachment, Status, Value }
import ../../share/entry { amount_text }
import ../../share/progress { Progress }
import ../../share/question { Topic }
import ../../share/year { Year }
import ../../src/sheet { Item }
import ./badges { TopicIcon }

// Links to each of a client's years. The current one, which is last in `years`, is at `path`.
pub view YearLinks(years: List<Year>, shown: Year, path: Href) {
  if years.size < 2 { return }
  <nav class="row year-links" aria-label="Tax years">
    for year in years.reversed() key year {
      href: Href = if year == years.last() { path } else { "{path}/{year}" }
      <a class="button small" href={href} aria-current={if year == shown { "page" }}>
        "{year}"
      </a>
    }
  </nav>
}

// Draws items under their topics, with each follow-up set in from its parent.
pub view Topics(items: List<Item>, row: view(Item)) {
  for topic in Topic.all if items.any(item => item.topic == topic) {
    <section class="topic">
      <h2><TopicIcon topic={topic}/>{topic.title}</h2>
      <ol class="items">
        for item in items if item.topic == topic key item.question.id {
          <li id="q-{item.question.id}" class="item" class.follow-up={item.depth > 0} tabindex="-1">
            for level in 0..min(item.depth, 4) key level { <span class="rail"></span> }
            <div class="item-body">row(item)</div>
          </li>
        }
      </ol>
    </section>
  }
}

pub view ItemHeading(item: Item, status_label: Str, is_unsaved: Bool = false) {
  <div class="item-heading">
    <div>
      <h3>{item.question.prompt}</h3>
      if not item.question.help.is_blank() { <p class="muted written">{item.question.help}</p> }
    </div>
    status = item.answer.status()
    if is_unsaved {
      <span class="badge warning">"Not saved"</span>
    } else {
      <span class="badge {tone(status)}">
        if status is :checked { <Icon name={icons.check}/> }
        {status_label}
      </span>
    }
  </div>
}

table tone(status: Status) -> Literal {
  :unanswered => "warning"
  :sent_back  => "danger"
  :to_check   => "primary"
  :checked    => "success"
}

// `year` is the one on the screen.
pub view LastYearsAnswer(client_id: Str, year: Year, value: Value?) {
  if value is none { return }
  <div class="earlier">
    <span class="earlier-year">"In {year - 1}:"</span>
    <AnswerValue client_id={client_id} value={value}/>
  </div>
}

pub view AnswerValue(client_id: Str, value: Value?) {
  given = value else return

  if given is :files(files) {
    <div class="row files">
      for file in files { <FileLink client_id={client_id} file={file}/> }
    </div>
  } else {
    <p class="answer written">{describe(given)}</p>
  }
}

pub fn describe(value: Value) -> Text {
  match value {
    :option(text) | :text(text) => text
    :amount(amount) => amount_text(amount, "$")
    :date(day) => locale.date(day)
    :files(files) => files.map(file => file.name).join(", ")
  }
}

pub view FileLink(client_id: Str, file: Attachment) {
  <a class="file" href="/files/{client_id}/{file.id}" target="_blank" rel="external">
    <Icon name={icons.file_text}/>
    {file.name}
    <small class="muted">{locale.file_size(file.size)}</small>
  </a>
}

pub view ProgressBar(progress: Progress) {
  <div class="bar" role="img" aria-label="{progress.checked} of {progress.total()} checked">
    <span class="fill-checked" style.flex-grow="{progress.checked}"></span>
    <span class="fill-to-check" style.flex-grow="{progress.to_check}"></span>
    <span class="fill-sent-back" style.flex-grow="{progress.sent_back}"></span>
    <span class="fill-unanswered" style.flex-grow="{progress.unanswered}"></span>
  </div>
}

pub view ProgressCard(
  progress: Progress,
  to_check_label: Str = "To be checked",
  unanswered_label: Str = "Not answered",
) {
  <div class="card stack">
    <h2>"{progress.checked} of {progress.total()} checked"</h2>
    <ProgressBar progress={progress}/>
    <dl class="legend">
      <div><dt><i class="fill-checked"></i>"Checked"</dt><dd>"{progress.checked}"</dd></div>
      <div>
        <dt><i class="fill-to-check"></i>{to_check_label}</dt><dd>"{progress.to_check}"</dd>
      </div>
      <div><dt><i class="fill-sent-back"></i>"Sent back"</dt><dd>"{progress.sent_back}"</dd></div>
      <div>
        <dt><i class="fill-unanswered"></i>{unanswered_label}</dt><dd>"{progress.unanswered}"</dd>
      </div>
    </dl>
  </div>
}

// What was sent back comes first, since it's the easiest to overlook.
pub view OwedCard(title: Str, items: List<Item>, on.jump, children: view()) {
  live owed = items
    .filter(it => it.answer.status().is_owed())
    .sorted_by(it => it.answer.status() is :unanswered)

  if not @owed.is_empty() {
    <div class="card stack">
      <h2>{title}</h2>
      <ul class="owed">
        for item in @owed key item.question.id {
          <li>
            <a
              href="#q-{item.question.id}"
              on.click.prevent={
                on.jump()
                Window.focus("q-{item.question.id}")
              }
            >
              if item.answer.status() is :sent_back {
                <Icon name={icons.undo_2} class="danger"/>
              } else {
                <Icon name={icons.circle_dashed} class="muted"/>
              }
              {item.question.prompt}
            </a>
          </li>
        }
      </ul>
      children()
    </div>
  }
}
