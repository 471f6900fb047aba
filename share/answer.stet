// A client's answer to one question, and what has become of it.
import time

pub type Dollars = Decimal(2)

pub type Note = Text
  where not it.is_blank() and it.char_count() <= 1_000, "Write a note of up to 1,000 characters."

pub data Attachment { key id: Text, name: Text, size: Int }

pub type Value =
  | option(Text)
  | text(Text)
  | amount(Dollars)
  | date(time.Date)
  | files(List<Attachment>)

// Where an answer stands with the preparers. To "decide on" an answer is to set this.
pub type Review = waiting | checked | sent_back(Note)

pub type Happening =
  | answered(Value?)
  | replied(Note)
  | reviewed(preparer: Text, review: Review)
  | reopened(changed_prompt: Text)
  | added_file(name: Text)
  | removed_file(name: Text)

pub fn Happening.is_by_client(self) -> Bool {
  match self {
    :answered(_) | :replied(_) | :added_file(_) | :removed_file(_) => true
    :reviewed(_, _) | :reopened(_) => false
  }
}

pub data Event { at: Moment, what: Happening }

// The preparer who set an answer's review, and the revision that the answer then had.
pub data DecidedBy { preparer_id: Text, revision: Int }

pub data Answer {
  // This is none before the first answer, and once the last file has been removed.
  value: Value? = none,

  // This goes up when the client changes this answer or one above it, or replies. So an answer that
  // was changed and changed back isn't taken for the one that a preparer read.
  revision: Int = 0,

  // A note outlasts the removal of files, even the last one.
  review: Review = :waiting,

  // The latest events, oldest first.
  history: List<Event> = [],

  // The note that the latest reply was to. Removals in between can push it out of the history.
  replied_to: Note? = none,

  // Who last checked it, sent it back, or took back either. It lets them close the year over their
  // own decision. A later change leaves this as it is, so read it with `is_decided_by`.
  last_decision: DecidedBy? = none,

  // What the client last wrote in place of a document, before a file replaced it. It outlasts the
  // removal of files, so that swapping one for another doesn't lose it.
  replaced_words: Text? = none,
}

// Leaves out all that only a preparer may read.
pub fn Answer.for_client(self) -> Answer {
  Answer { ..self, history: [], replied_to: none, last_decision: none, replaced_words: none }
}

// Whether this preparer has had the last word, with no change, reply or other decision since.
pub fn Answer.is_decided_by(self, preparer_id: Str) -> Bool {
  @last_decision == DecidedBy { preparer_id, revision: @revision }
}

pub fn Answer.files(self) -> List<Attachment> {
  if @value is some(:files(files)) { files } else { [] }
}

pub data Exchange { note: Note, reply: Note }

// A reply awaits a preparer until the answer is changed or decided on, and each of those is an
// event.
pub fn Answer.awaiting(self) -> Exchange? {
  some(:replied(reply)) = @history.last()?.what else return none
  if @replied_to is some(note) { return Exchange { note, reply } }

  // Before `replied_to` was saved, a reply always came straight after its note.
  some(:reviewed(_, :sent_back(note))) = @history.get(@history.size - 2)?.what else return none
  Exchange { note, reply }
}

pub type Status = unanswered | sent_back | to_check | checked

pub fn Answer.status(self) -> Status {
  claim (result == :checked) == (@value is not none and @review is :checked)
  claim result.is_owed() == (@value is none or @review is :sent_back(_))

  if @value is none { return :unanswered }
  match @review {
    :waiting => :to_check
    :checked => :checked
    :sent_back(_) => :sent_back
  }
}

pub fn Status.is_owed(self) -> Bool { self is :unanswered | :sent_back }

// What a preparer saw of an answer when they decided on it, or a client when they replied.
// src/marks.stet says how it differs from a Mark.
pub data Version { question_id: Text, revision: Int, review: Review }

pub fn Answer.version(self, question_id: Str) -> Version {
  Version { question_id, revision: @revision, review: @review }
}
