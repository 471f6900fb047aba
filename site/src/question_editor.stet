// The forms that add a question and edit one.
import calls { Edit }
import editing { Draft }
import form_state
import icons { Icon }
import widgets/dialog
import widgets/toasts
import ../../share/question { Kind, Question, Topic }
import ../../src/question_details { Details }
import ../../src/questions { Listed }
import ./layout { Field }
import ./question_outline { find }

// `on.close` is given the new question's id, or none after Cancel.
pub view NewQuestion(all: List<Listed>, parent_id: Text, on.close: Text?) {
  var draft = Draft<Details>.blank().preset((edit new) => {
    new.parent_id.set(parent_id)
    new.opens_on.set(first_option(all, parent_id))
  })

  <h2>
    if parent_id.is_empty() { "Add a question" } else { "New follow-up" }
  </h2>
  <form
    edits={edit @draft}
    key={parent_id}
    on.submit={
      id = await Server.questions.add(form)
      await on.close(id)
    }
  >
    <WordingFields draft={edit @draft} is_new={true}/>
    <PlaceFields draft={edit @draft} parents={all}/>
    <footer>
      <button class="primary">"Add question"</button>
      <button type="button" on.click={on.close(none)}>"Cancel"</button>
    </footer>
  </form>
}

pub view QuestionEditor(all: List<Listed>, listed: Listed, on.follow_up) {
  var draft = Draft.of(listed.details)

  fn save(change: Edit<Details>) {
    if new_audience(all, listed, form_state.typed(change)) is some(detail)
        and not await dialog.confirm("Change who is asked?", detail, accept: "Save the change") {
      return
    }

    await Server.questions.update(listed.question.id, change)
    toasts.show("Question saved", kind: :success)
  }

  <div class="row editor-title">
    <h2>"Edit question"</h2>
    <QuestionButtons listed={listed} on.follow_up={on.follow_up()}/>
  </div>
  if listed.question.is_paused {
    <p class="alert warning">
      "Nobody is being asked this or its follow-ups. Their answers are kept, but not counted."
    </p>
  } else if listed.answer_count > 0 {
    <p class="alert">
      "Answered by {listed.answer_count.with_noun("client", "clients")}. Rewording keeps their answers and checks, so to ask something different, add a new question."
    </p>
  }
  <form edits={edit @draft} key={listed.question.id} on.submit={await save(form)}>
    <WordingFields draft={edit @draft} is_new={false}/>
    <PlaceFields
      draft={edit @draft}
      parents={all.filter(it => not listed.branch.has(it.question.id))}
      saved={listed.details}
    />
    <footer><button class="primary">"Save question"</button></footer>
  </form>
}

// Says who will be asked, unless that's as it was. The server refuses a follow-up that has no
// ticks.
fn new_audience(all: [Listed], listed: Listed, typed: Details) -> Text? {
  saved = listed.details
  pause = if listed.question.is_paused { " It stays paused until it's resumed." } else { "" }
  if typed.parent_id.is_empty() {
    return if saved.parent_id.is_empty() { none } else { "Every client will be asked.{pause}" }
  }

  is_same =
    typed.parent_id == saved.parent_id and typed.opens_on.sorted() == saved.opens_on.sorted()
  if is_same or typed.opens_on.is_empty() { return none }
  parent = try find(all, typed.parent_id)
  answers = typed.opens_on.map(answer => "“{answer}”").join(" or ")
  "It will only be asked if the answer to “{parent.prompt}” is {answers}.{pause}"
}

view QuestionButtons(listed: Listed, on.follow_up) {
  live question = listed.question
  live decision = calls.deciding_on(@question)

  fn delete() {
    if await dialog.confirm(
      "Delete this question?",
      @question.prompt,
      accept: "Delete it",
      is_destructive: true,
    ) {
      await Server.questions.delete(@decision.seen)
    }
  }

  if not @question.options.is_empty() {
    <button class="ghost small" on.click={on.follow_up()}>
      <Icon name={icons.corner_down_right}/>"Add follow-up"
    </button>
  }
  <button
    class="ghost small"
    on.click={await Server.questions.set_paused(@decision.seen, not @question.is_paused)}
  >
    if @question.is_paused {
      <Icon name={icons.play}/>"Resume"
    } else {
      <Icon name={icons.pause}/>"Pause"
    }
  </button>
  if listed.answer_count == 0 and listed.branch.size == 1 {
    <button class="ghost small" on.click={await delete()}>
      <Icon name={icons.trash}/>"Delete"
    </button>
  }
}

view WordingFields(edit draft: Draft<Details>, is_new: Bool) {
  <Field label="Question" value={edit @draft.prompt} required autofocus={is_new}/>
  <div>
    <label>
      "Help for the client (optional)" <textarea rows="2" value={edit @draft.help}></textarea>
    </label>
  </div>
  <div>
    <label>
      "Kind of answer"
      <select value={edit @draft.kind}>
        for kind in Kind.all { <option value={kind.name}>{kind.title}</option> }
      </select>
    </label>
  </div>
  if @draft.kind.value() is some(:choice) {
    <div>
      <label>
        "Choices, one on each line" <textarea rows="3" value={edit @draft.choices}></textarea>
      </label>
    </div>
  }
}

view PlaceFields(edit draft: Draft<Details>, parents: List<Listed>, saved: read Details? = none) {
  // By parent id. The arrow keys pick each question that they pass, which mustn't lose its ticks.
  var ticked = Map<Text, List<Text>>()

  fn ticks_under(parent_id: Str) -> List<Text> {
    if saved is some(details) and details.parent_id == parent_id { return details.opens_on }
    @ticked.get(parent_id) else first_option(parents, parent_id)
  }

  <label>
    "Depends on"
    <select
      value={edit @draft.parent_id}
      on.change={@draft.opens_on.set(ticks_under(@draft.parent_id.text()))}
    >
      <option value="">"Nothing: ask every client"</option>
      for parent in parents.map(it => it.question) if not parent.options.is_empty() {
        <option value={parent.id}>{parent.prompt}</option>
      }
    </select>
  </label>
  if find(parents, @draft.parent_id.text()) is some(parent) {
    <fieldset>
      <legend>"Ask only if that answer is"</legend>
      <div class="row">
        for option in parent.options {
          <label>
            <input
              type="checkbox"
              value={option}
              checked={edit @draft.opens_on}
              on.change={@ticked[parent.id] = @draft.opens_on.value() else []}
            />
            {option}
          </label>
        }
      </div>
    </fieldset>
  } else {
    <label>
      "Topic"
      <select value={edit @draft.topic}>
        for topic in Topic.all { <option value={topic.name}>{topic.title}</option> }
      </select>
    </label>
  }
}

// A follow-up starts out opening on its parent's first choice, which is usually "Yes".
fn first_option(all: [Listed], parent_id: Str) -> List<Text> {
  parent = find(all, parent_id) else return []
  if parent.options.first() is some(option) { [option] } else { [] }
}
