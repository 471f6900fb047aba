// The controls that a client answers with, one for each kind of question.
import calls { Edit }
import editing { Draft }
import form_state
import icons { Icon }
import uploads
import widgets/dialog
import ../../share/answer { Exchange, Note, Value }
import ../../share/entry { Entry, entry_for }
import ../../share/question { Question }
import ../../share/year { Year }
import ../../src/answers
import ../../src/documents
import ../../src/reviews
import ../../src/sheet { Item }
import ./sheet_parts { AnswerValue, FileLink }

// The questions whose fields hold something other than their saved answers. `form_state.is_dirty`
// wouldn't do, since it misses an answer that's saved from another screen during the typing.
var unsaved_ids = Set<Text>()

pub fn is_unsaved(question: Question) -> Bool { @unsaved_ids.has(question.id) }

pub view AnswerField(client_id: Str, year: Year, item: Item, earlier: Value?) {
  match item.question.kind {
    :yes_no | :choice => <Options year={year} item={item}/>
    :text | :amount | :date => <EntryForm year={year} item={item} earlier={earlier}/>
    :document => <Documents client_id={client_id} year={year} item={item}/>
  }
  if item.answer.review is :sent_back(note) { <SentBack year={year} item={item} note={note}/> }
  if item.awaiting is some(exchange) { <Replied exchange={exchange}/> }
}

// In a closed year, a client reads what they could before, and has no controls.
pub view ClosedAnswer(client_id: Str, item: Item) {
  <AnswerValue client_id={client_id} value={item.answer.value}/>
  if item.answer.review is :sent_back(note) {
    <div class="note"><p class="written"><strong>"Your preparer: "</strong>{note}</p></div>
  }
  if item.awaiting is some(exchange) { <Replied exchange={exchange}/> }
}

view Options(year: Year, item: Item) {
  live reading = calls.deciding_on(item.question)

  // A tab's saves are made in order, so a tap changes the choice that's still on its way, if any.
  live unsaved = Server.answers.save.pending.last_where(
    it => it.args.year == year and it.args.seen.value.id == item.question.id
  )
  live picked =
    @unsaved.map(it => Text(form_state.typed(it.args.entry))) else entry_for(item.answer.value)

  fn pick(option: Text) {
    if option == @picked { return }
    change = Edit<Entry>.of(@picked, option)
    if await may_clear_checks(item) { Server.answers.save(year, @reading.seen, change) }
  }

  <div class="row options" role="group" aria-label={item.question.prompt}>
    for option in item.question.options {
      <button aria-pressed={option == @picked} on.click={await pick(option)}>{option}</button>
    }
  </div>
}

// A stray tap shouldn't undo the preparer's work, since changing back doesn't restore a check.
fn may_clear_checks(item: Item) -> Bool {
  count = item.checks_beneath + if item.answer.review is :checked { 1 } else { 0 }
  if count == 0 { return true }
  detail = "This clears your preparer's check on {count.with_noun("answer", "answers")}. Your other answers are kept."
  await dialog.confirm("Change this answer?", detail, accept: "Change it")
}

view EntryForm(year: Year, item: Item, earlier: Value? = none) {
  live reading = calls.deciding_on(item.question)
  live saved: Entry = entry_for(item.answer.value)
  live prompt = item.question.prompt
  var draft = Draft.of(@saved)
  live is_edited = @draft.text() != @saved

  task report_unsaved {
    run while @is_edited
    restart on item.question.id

    id = copy item.question.id
    @unsaved_ids.add(id)
    on_exit(() => _ = @unsaved_ids.swap_remove(id))
    await sleep(forever)
  }

  <form
    class="entry"
    edits={edit @draft}
    key="{year} {item.question.id}"
    on.submit={await Server.answers.save(year, @reading.seen, form)}
  >
    <div>
      match item.question.kind {
        :amount => <div class="input short">
          <span>"$"</span> <input aria-label={@prompt} inputmode="decimal" value={edit @draft}/>
        </div>
        :date => <input class="short" aria-label={@prompt} type="date" value={edit @draft}/>
        else => <textarea aria-label={@prompt} rows="1" value={edit @draft}></textarea>
      }
    </div>
    <button class.primary={@is_edited} class.ghost={not @is_edited and not @saved.is_empty()}>
      if @is_edited or @saved.is_empty() { "Save" } else { "Saved" }
    </button>

    if @is_edited {
      <button type="button" class="ghost" on.click={@draft.set(@saved)}>"Undo"</button>
    }

    // This fills in the field and sends the form, so it's saved as if it had been typed.
    if item.answer.value is none and earlier is some(:text(text)) {
      <button on.click={@draft.set(text)}>"Same as last year"</button>
    }
  </form>
}

action attach(year: Year, question: Question, file: File) {
  overlap if running

  _ = await uploads.send(
    file,
    () => await Server.documents.add(year, question, file),
    group: question.id,
  )
}

view Documents(client_id: Str, year: Year, item: Item) {
  live reading = calls.deciding_on(item.question)
  live files = item.answer.files()
  var wants_words = false
  live is_in_words = @files.is_empty() and (@wants_words or item.answer.value is not none)

  for file in @files {
    <div class="row">
      <FileLink client_id={client_id} file={file}/>
      <button
        class="ghost icon small"
        aria-label="Remove {file.name}"
        on.click={
          if await dialog.confirm("Remove {file.name}?", accept: "Remove", is_destructive: true) {
            await Server.documents.remove(year, @reading.seen, file.id)
          }
        }
      >
        <Icon name={icons.x}/>
      </button>
    </div>
  }
  <uploads.DropZone class="row" on.files={for file in value { attach(year, item.question, file) }}>
    <uploads.FileButton on.files={for file in value { attach(year, item.question, file) }}>
      <Icon name={icons.upload}/>"Add files"
    </uploads.FileButton>
    <small class="muted wide-only">"or drop them here, up to 20 MB each"</small>
    if @files.is_empty() and not @is_in_words {
      <button class="link end" on.click={@wants_words = true}>"I can't upload this"</button>
    }
  </uploads.DropZone>
  <uploads.UploadList group={item.question.id}/>
  if @is_in_words {
    <p class="muted">"Tell us why, or how you'll get it to us."</p>
    <EntryForm year={year} item={item}/>
  }
}

view SentBack(year: Year, item: Item, note: Str) {
  live decision = calls.deciding_on(item.answer.version(item.question.id))

  // A reply returns the saved answer to the preparer, which has to be the one on the screen.
  fn reply(text: Note) {
    if is_unsaved(item.question) {
      fail calls.invalid("Save or undo your change above first. Your reply hasn't been sent.")
    }

    await Server.reviews.reply(year, @decision.seen, text)
  }

  <div class="note">
    <p class="written"><strong>"Your preparer: "</strong>{note}</p>
    <small>{next_step(item.answer.value)}</small>
    if item.answer.value is not none {
      <form class="entry" on.submit={await reply(form)}>
        <div>
          <input name="text" aria-label="Your reply" placeholder="Your reply" required/>
        </div>
        <button>"Reply"</button>
      </form>
    }
  </div>
}

table next_step(value: Value?) -> Str {
  none            => "Answer again above."
  some(:files(_)) => "Add a file above, or reply if nothing more is needed."
  else            => "Change your answer above, or reply if it's right as it is."
}

view Replied(exchange: Exchange) {
  <div class="note replied">
    <p class="written"><strong>"Your preparer: "</strong>{exchange.note}</p>
    <p class="written"><strong>"You replied: "</strong>{exchange.reply}</p>
  </div>
}
