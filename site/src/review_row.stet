// One answer, as a preparer sees it.
import calls
import icons { Icon }
import widgets/relative_time { RelativeTime }
import ../../share/answer { Answer, Event, Happening, Note, Review, Status }
import ../../share/year { Year }
import ../../src/reviews
import ../../src/sheet { Item }
import ./sheet_parts { AnswerValue, ItemHeading, describe }

table label(status: Status) -> Str {
  :unanswered => "Not answered"
  :sent_back  => "Sent back"
  :to_check   => "To check"
  :checked    => "Checked"
}

pub view ReviewRow(client_id: Text, year: Year, item: Item, is_read: Bool, on.read) {
  <ItemHeading item={item} status_label={label(item.answer.status())}/>
  if item.answer.history.is_empty() { return }
  <div class="review-line">
    <GivenAnswer client_id={client_id} answer={item.answer}/>
    if item.answer.value is not none {
      if is_read {
        <Decisions key={year} client_id={client_id} year={year} item={item}/>
      } else {
        <div class="alert warning changed" role="status">
          <span>"This answer, or one above it, has changed since you opened the page."</span>
          <button class="small" on.click={on.read()}>"I've read it"</button>
        </div>
      }
    }
  </div>
}

pub view ClosedRow(client_id: Str, item: Item) {
  status = item.answer.status()

  <ItemHeading
    item={item}
    status_label={if status is :to_check { "Not checked" } else { label(status) }}
  />
  if not item.answer.history.is_empty() {
    <GivenAnswer client_id={client_id} answer={item.answer}/>
  }
}

pub view RetiredRow(client_id: Str, item: Item) {
  <div class="item-heading">
    <h3>{item.question.prompt}</h3><span class="badge">"Not counted"</span>
  </div>
  <GivenAnswer client_id={client_id} answer={item.answer}/>
}

view Decisions(client_id: Text, year: Year, item: Item) {
  live decision = calls.deciding_on(item.answer.version(item.question.id))
  var is_writing = false

  fn decide(review: Review) {
    await Server.reviews.decide(client_id, year, @decision.seen, review)
    @is_writing = false
  }

  fn send_back(note: Note) { await decide(:sent_back(note)) }

  if @is_writing {
    <form class="entry" on.submit={await send_back(form)}>
      <div>
        <textarea
          name="note"
          rows="1"
          aria-label="Note for the client"
          placeholder="What do you need from them?"
          required
          autofocus
        ></textarea>
      </div>
      <button class="primary">"Send note"</button>
      <button type="button" class="ghost" on.click={@is_writing = false}>"Cancel"</button>
    </form>
  } else {
    <div class="row decisions">
      if item.answer.review is :waiting {
        <button class="ghost small" on.click={@is_writing = true}>
          <Icon name={icons.undo_2}/>"Send back"
        </button>
        <button class="small" on.click={await decide(:checked)}>
          <Icon name={icons.check}/>"Mark checked"
        </button>
      } else {
        <button class="ghost small muted" on.click={await decide(:waiting)}>
          if item.answer.review is :checked { "Uncheck" } else { "Take back note" }
        </button>
      }
    </div>
  }
}

view GivenAnswer(client_id: Str, answer: Answer) {
  <div class="given">
    <AnswerValue client_id={client_id} value={answer.value}/>
    if answer.value is some(:files(_)) and answer.replaced_words is some(words) {
      <p class="replaced written"><strong>"Replaced by a file: "</strong>{words}</p>
    }
    <History events={answer.history}/>

    // Once a file has been removed, the note is no longer the event that shows.
    if answer.review is :sent_back(note)
        and answer.history.last()?.what is not some(:reviewed(_, _)) {
      <div class="note"><p class="written"><strong>"Note for the client: "</strong>{note}</p></div>
    }
  </div>
}

// The latest event always shows, and opens the earlier ones.
view History(events: List<Event>) {
  latest = events.last() else return

  if events.size == 1 {
    <p class="history"><EventLine event={latest}/></p>
  } else {
    <details class="history">
      <summary><EventLine event={latest}/></summary>
      for at, event in events[..events.size - 1].reversed() key at {
        <p><EventLine event={event} shows_value={true}/></p>
      }
    </details>
  }
}

view EventLine(event: Event, shows_value: Bool = false) {
  <span>
    <span
      class="happening written"
      class.said={event.what is :replied(_) | :reviewed(_, :sent_back(_))}
    >
      {tell(event.what, shows_value)}
    </span>
    " · "
    <RelativeTime at={event.at} is_past={true}/>
  </span>
}

fn tell(what: Happening, shows_value: Bool) -> Text {
  match what {
    :answered(some(value)) => if shows_value { "Answered “{describe(value)}”" } else { "Answered" }
    :answered(none) => "Removed their last file"
    :added_file(name) => "Added {name}"
    :removed_file(name) => "Removed {name}"
    :replied(reply) => "Replied “{reply}”"
    :reviewed(preparer, :checked) => "Checked by {preparer}"
    :reviewed(preparer, :sent_back(note)) => "{preparer} wrote “{note}”"
    :reviewed(preparer, :waiting) => "Reopened by {preparer}"
    :reopened(prompt) => "Reopened by a new answer to “{prompt}”"
  }
}
