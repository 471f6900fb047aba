// A client's answers for one year: which questions they open, and what a change or a review does.
import calls
import ../share/answer { Answer, DecidedBy, Event, Exchange, Happening, Note, Review, Value }
import ../share/question { Condition, Question }
import ../share/year { Year, original_year }
import ./checklist { Checklist }
import ./folder_rules

const history_size = 30

// The answers are by question id, and include those on retired branches.
pub data Folder { answers: Map<Text, Answer> = Map(), year: Year = original_year }

// A question that was never answered has a blank Answer.
pub fn Folder.answer(self, id: Str) -> Answer { @answers.get(id) else Answer {} }

// ## What applies

// Returns the ids of the questions that apply to this client.
pub fn Folder.applying(self, checklist: Checklist) -> Set<Text> {
  claim every id in result { checklist.questions.any(it => it.id == id) }
  claim every question in checklist.questions {
    result.has(question.id)
      == (not question.is_paused and match question.place {
        :topic(_) => true
        :follow_up(condition) => result.has(condition.parent_id) and @meets(condition)
      })
  }

  var found = Set<Text>()
  for question in checklist.questions {
    if question.is_paused { continue }
    if question.place is :follow_up(condition) {
      if not found.has(condition.parent_id) or not @meets(condition) { continue }
    }

    found.add(question.id)
  }

  found
}

fn Folder.meets(self, condition: Condition) -> Bool {
  claim result
    == (@answer(condition.parent_id).value is some(:option(given)) and condition.answers.has(given))

  parent = @answers.get(condition.parent_id) else return false
  parent.value is some(:option(picked)) and condition.answers.has(picked)
}

// Only a choice opens or retires a question, so any other change leaves the same ones applying.
pub proof fn Folder.same_ones_apply(self, other: Folder, checklist: Checklist, count: Size) {
  require count <= checklist.questions.size and have_same_choices(self, other)
  claim every question in checklist.questions[..count] {
    @applying(checklist).has(question.id) == other.applying(checklist).has(question.id)
  }

  if count > 0 { @same_ones_apply(other, checklist, count - 1) }
}

spec fn have_same_choices(one: Folder, other: Folder) -> Bool {
  every id: Text {
    (first, second) = (one.answer(id).value, other.answer(id).value)
    if first is some(:option(_)) or second is some(:option(_)) { first == second }
  }
}

// ## What the client does

pub fn Folder.set_value(
  edit self,
  checklist: Checklist,
  question: Question,
  value: Value?,
  now: Moment,
) {
  spec was = old self
  spec is_change = succeeds and was.answer(question.id).value != value

  // It's accepted just for a question that applies, and the same answer again changes nothing.
  claim succeeds == was.applying(checklist).has(question.id)
  claim if succeeds { @answer(question.id).value == value }
  claim if not is_change { identical(self, was) }

  // The changed answer goes back to the preparer, unless it was sent back and has only lost files.
  // Any reply on it is then out of date.
  claim if is_change {
    before = was.answer(question.id)
    @answer(question.id).review
      == if folder_rules.is_removal(before, value) {
        without_check(before.review)
      } else {
        :waiting
      }
  }

  claim if is_change { @answer(question.id).awaiting() is none }

  // So a client who has given a new answer, of any kind, never still owes it.
  claim if succeeds and folder_rules.is_new_answer(was.answer(question.id), value) {
    @answer(question.id).status() == :to_check
  }

  // Beneath it, a check becomes one to do again, and a note stays word for word.
  claim every id: Text {
    if is_change and id != question.id and checklist.branch(question.id).has(id) {
      @answer(id).review == without_check(was.answer(id).review)
    }
  }

  // Its whole branch is left with no check, and outdates what a preparer has read. Nothing outside
  // the branch is touched.
  claim every id: Text {
    if is_change and checklist.branch(question.id).has(id) {
      @answer(id).review is not :checked
        and (if id == question.id or was.answers.has(id) {
          @answer(id).revision > was.answer(id).revision
        })
    } else {
      identical(@answer(id), was.answer(id))
    }
  }

  // No other answer is lost or altered, even if its branch retires.
  claim every id: Text {
    id == question.id
      or (@answer(id).value == was.answer(id).value and @answers.has(id) == was.answers.has(id))
  }

  // The proofs of the store's rules need these.
  claim folder_rules.is_allowed(checklist, :client, was, self)
  claim folder_rules.new_dates_are_in_range(was, self)
    or (value is some(:date(day)) and not (1900 <= day.year <= 2100))

  @check_applies(checklist, question.id)
  if @answer(question.id).value == value { return }

  branch = checklist.branch(question.id)
  for id, edit answer in @answers {
    invariant every other: Text {
      if other != question.id
          and branch.has(other)
          and was.answers.has(other)
          and not _rest.has(other) {
        @answer(other).review == without_check(was.answer(other).review)
          and @answer(other).revision > was.answer(other).revision
          and @answer(other).replaced_words == was.answer(other).replaced_words
      } else {
        identical(@answer(other), was.answer(other))
      }
    }

    if id != question.id and branch.has(id) { reopen(edit answer, question.prompt, now) }
  }

  @answers[question.id] = with_value(@answer(question.id), value, now)
}

// All that a change does to the answer itself.
fn with_value(saved: Answer, value: Value?, now: Moment) -> Answer {
  var changed = Answer {
    ..saved,
    value,
    revision: saved.revision + 1,
    review: review_after(saved, value),
    replaced_words: replaced_words_after(saved, value),
  }

  record(edit changed.history, Event { at: now, what: what_changed(saved, changed) })
  changed
}

// Removing a file gives the preparer nothing new, so it doesn't deal with a note.
fn review_after(saved: Answer, value: Value?) -> Review {
  keeps_note = saved.review is :sent_back(_) and folder_rules.is_removal(saved, value)
  if keeps_note { saved.review } else { :waiting }
}

fn replaced_words_after(saved: Answer, value: Value?) -> Text? {
  if saved.value is some(:text(words)) and value is some(:files(_)) { return words }
  saved.replaced_words
}

// An event names just the one file, or a history would hold the whole list many times over.
fn what_changed(before: Answer, after: Answer) -> Happening {
  (had, kept) = (before.files(), after.files())
  if kept.first_where(it => not had.has(it)) is some(file) { return :added_file(file.name) }
  if had.first_where(it => not kept.has(it)) is some(file) { return :removed_file(file.name) }
  :answered(after.value)
}

// An answer that was sent back stays so, since its note hasn't been dealt with.
fn reopen(edit answer: Answer, changed_prompt: Str, now: Moment) {
  answer.revision += 1
  if answer.review is :checked {
    answer.review = :waiting
    record(edit answer.history, Event { at: now, what: :reopened(changed_prompt) })
  }
}

spec fn without_check(review: Review) -> Review {
  if review is :checked { :waiting } else { review }
}

// Returns an answer that was sent back, with a reply in place of a change.
pub fn Folder.reply(edit self, checklist: Checklist, id: Str, reply: Note, now: Moment) {
  spec was = old self
  claim succeeds
    == (was.applying(checklist).has(id)
      and was.answer(id).value is not none
      and was.answer(id).review is :sent_back(_))
  claim folder_rules.is_allowed(checklist, :client, was, self)
  claim folder_rules.new_dates_are_in_range(was, self)

  // The preparer gets the same answer back with the reply, and can't decide until they've read it.
  claim if fails {
    identical(self, was)
  } else {
    @answer(id).review is :waiting
      and @answer(id).revision > was.answer(id).revision
      and @answer(id).history.last() == Event { at: now, what: :replied(reply) }
  }

  claim if succeeds and was.answer(id).review is :sent_back(note) {
    @answer(id).awaiting() == Exchange { note, reply }
  }

  claim @answer(id).value == was.answer(id).value
  claim every other: Text { other == id or identical(@answer(other), was.answer(other)) }

  @check_applies(checklist, id)
  var answer = @answer(id)
  :sent_back(note) = answer.review else fail calls.invalid("That answer no longer needs a reply.")
  check_answered(answer)
  answer.replied_to = note
  answer.revision += 1
  answer.review = :waiting
  record(edit answer.history, Event { at: now, what: :replied(reply) })
  @answers[id] = answer
}

// ## What the preparer does

pub data Preparer { id: Text, name: Text }

// Sets the review of an answer, if it's still at the revision that the preparer read.
pub fn Folder.review(
  edit self,
  checklist: Checklist,
  id: Str,
  review: Review,
  revision_read: Int,
  preparer: Preparer,
  at: Moment,
) {
  spec was = old self
  claim succeeds
    == (was.applying(checklist).has(id)
      and was.answer(id).value is not none
      and was.answer(id).revision == revision_read)
  claim folder_rules.is_allowed(checklist, :preparer, was, self)
  claim folder_rules.new_dates_are_in_range(was, self)
  claim if fails { identical(self, was) } else { @answer(id).review == review }
  claim if succeeds { @answer(id).awaiting() is none }
  claim if succeeds { @answer(id).is_decided_by(preparer.id) }
  claim @answer(id).value == was.answer(id).value
    and @answer(id).revision == was.answer(id).revision
  claim every other: Text { other == id or identical(@answer(other), was.answer(other)) }

  @check_applies(checklist, id)
  var answer = @answer(id)
  if answer.revision != revision_read {
    fail calls.invalid(
      "The client has changed this answer, or one above it, since you saw it. Please read it again."
    ).with_code("changed_elsewhere")
  }

  check_answered(answer)
  give_review(edit answer, review, preparer, at)
  @answers[id] = answer
}

// The caller has to see that the preparer has read these answers as they are now.
pub fn Folder.check_each(
  edit self,
  checklist: Checklist,
  ids: [Text],
  preparer: Preparer,
  at: Moment,
) {
  proved require every id in ids {
    @applying(checklist).has(id) and @answer(id).value is not none
  }

  spec was = old self
  claim folder_rules.is_allowed(checklist, :preparer, was, self)
  claim folder_rules.new_dates_are_in_range(was, self)
  claim every id: Text {
    if ids.has(id) {
      is_checked_copy(@answer(id), was.answer(id))
    } else {
      identical(@answer(id), was.answer(id))
    }
  }

  for id, edit answer in @answers {
    invariant every other: Text {
      if ids.has(other) and not _rest.has(other) {
        is_checked_copy(@answer(other), was.answer(other))
      } else {
        identical(@answer(other), was.answer(other))
      }
    }

    if ids.has(id) { give_review(edit answer, :checked, preparer, at) }
  }
}

fn give_review(edit answer: Answer, review: Review, preparer: Preparer, at: Moment) {
  answer.review = review
  answer.last_decision = DecidedBy { preparer_id: preparer.id, revision: answer.revision }
  record(edit answer.history, Event { at, what: :reviewed(preparer.name, review) })
}

pub spec fn is_checked_copy(after: Answer, before: Answer) -> Bool {
  after.review is :checked
    and after.value == before.value
    and after.revision == before.revision
    and after.replaced_words == before.replaced_words
}

// ## Helpers

pub fn Folder.check_applies(self, checklist: Checklist, id: Str) {
  if not @applying(checklist).has(id) {
    fail calls.invalid("That question no longer applies, so nothing was saved.")
  }
}

fn check_answered(answer: Answer) {
  if answer.value is none {
    fail calls.invalid("That question hasn't been answered yet.")
  }
}

fn record(edit history: List<Event>, event: Event) {
  history.push(event)
  if history.size > history_size { _ = history.remove(0) }
}
