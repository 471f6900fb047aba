// The rules for one client's answers, which the store tests whichever mutation changes them.
import server/saved_state { Tx }
import ../share/answer { Answer, Value }
import ../share/question { Question }
import ./checklist { Checklist }
import ./folder { Folder }
import ./roles { Role }

// Who makes a change. A preparer who has answers of their own is the client for those.
pub type Author = client | preparer | stranger

pub fn author_of(tx: Tx, client_id: Str) -> Author {
  if tx.user_id == client_id { return :client }
  if tx.role >= Role.preparer.rank() { :preparer } else { :stranger }
}

// Returns a rule that the change breaks, or none if it may be saved.
pub fn broken_rule(
  checklist: Checklist,
  author: Author,
  before: Folder,
  after: Folder,
) -> Literal? {
  claim (result is none) == is_allowed(checklist, author, before, after)

  if not before.answers.all((id, _) => after.answers.has(id)) { return "no answer is thrown away" }
  if author is :stranger { return "only a client can change their answers" }

  applying = before.applying(checklist)
  reopened = changed_branches(checklist, before, after)
  for id, answer in after.answers {
    standing = Standing { applies: applying.has(id), is_on_changed_branch: reopened.has(id) }
    if broken_by_answer(author, standing, before.answer(id), answer) is some(rule) { return rule }
  }

  none
}

pub spec fn is_allowed(
  checklist: Checklist,
  author: Author,
  before: Folder,
  after: Folder,
) -> Bool {
  opaque

  author is not :stranger
    and (every id, _ in before.answers { after.answers.has(id) })
    and every id, answer in after.answers {
      standing = Standing {
        applies: before.applying(checklist).has(id),
        is_on_changed_branch: is_on_changed_branch(id, checklist, before, after),
      }

      broken_by_answer(author, standing, before.answer(id), answer) is none
    }
}

spec fn is_on_changed_branch(id: Str, checklist: Checklist, before: Folder, after: Folder) -> Bool {
  any top, answer in after.answers {
    answer.value != before.answer(top).value and checklist.branch(top).has(id)
  }
}

fn changed_branches(checklist: Checklist, before: Folder, after: Folder) -> Set<Text> {
  claim every id: Text {
    result.has(id) == is_on_changed_branch(id, checklist, before, after)
  }

  var found = Set<Text>()
  for top, answer in after.answers {
    if answer.value != before.answer(top).value { found.add_all(checklist.branch(top)) }
  }

  found
}

// ## The rules for how each answer changes

// Whether its question applied before the change, and whether it or one above it got a new value.
data Standing { applies: Bool, is_on_changed_branch: Bool }

fn broken_by_answer(author: Author, standing: Standing, before: Answer, after: Answer) -> Literal? {
  claim if result is none and is_new_answer(before, after.value) { after.status() == :to_check }

  is_changed = after.value != before.value
  is_decided = after.review != before.review and after.review is not :waiting
  is_client = author is :client
  touches_check = before.review is :checked and after != before
  keeps_note = is_changed and before.review is :sent_back(_) and is_removal(before, after.value)

  if is_changed and not is_client {
    "only a client can change their answers"
  } else if is_decided and is_client {
    "only a preparer can check or send back, and never their own answer"
  } else if (is_changed or is_decided) and not standing.applies {
    "a retired answer can't be changed or checked"
  } else if standing.is_on_changed_branch and not is_reopened(before, after) {
    "a change clears every check on it and beneath it"
  } else if is_client and touches_check and not standing.is_on_changed_branch {
    "a change clears no other check"
  } else if keeps_note and after.review != before.review {
    "removing a file never deals with a note"
  } else if is_changed and not keeps_note and after.review is not :waiting {
    "a changed answer goes back to the preparer"
  } else if is_client and drops_note(before, after) {
    "a client can only deal with a note by changing that answer or replying"
  } else if not keeps_words(before, after) {
    "words that a file replaces are kept"
  } else if after.revision < before.revision {
    // Otherwise an answer could come back to a revision that an old screen names.
    "a revision never goes down"
  } else {
    none
  }
}

fn is_reopened(before: Answer, after: Answer) -> Bool {
  after.review is not :checked and after.revision > before.revision
}

// Whether `value` gives the preparer nothing that `answer` didn't have.
pub fn is_removal(answer: Answer, value: Value?) -> Bool {
  had = answer.files()
  value is none or (value is some(:files(left)) and left.all(file => had.has(file)))
}

// Any other choice, text, amount or date, or a file that wasn't there. This is what the claims hold
// `is_removal` to, so it mustn't call that.
pub spec fn is_new_answer(answer: Answer, value: Value?) -> Bool {
  match value {
    none => false
    some(:files(files)) => any file in files { not answer.files().has(file) }
    some(_) => value != answer.value
  }
}

fn keeps_words(before: Answer, after: Answer) -> Bool {
  match (before.value, after.value) {
    (some(:text(words)), some(:files(_))) => after.replaced_words == words
    else => after.replaced_words == before.replaced_words
  }
}

fn drops_note(before: Answer, after: Answer) -> Bool {
  is_reply = after.history.last()?.what is some(:replied(_))
    and after.revision > before.revision
    and after.value is not none
  before.review is :sent_back(_)
    and after.review != before.review
    and after.value == before.value
    and not is_reply
}

// ## The rules for what an answer holds

// An earlier release saved any date, so one that hasn't changed is let be.
pub fn new_dates_are_in_range(before: Folder, after: Folder) -> Bool {
  after.answers.all((id, answer) => {
    some(:date(day)) = answer.value else return true
    1900 <= day.year <= 2100 or answer.value == before.answer(id).value
  })
}

// Whether each answer has a question, which could have been answered that way.
pub fn all_fit(checklist: Checklist, folder: Folder) -> Bool {
  folder.answers.all((id, answer) => {
    value = answer.value else return true
    checklist.get(id) is some(question) and fits(value, question)
  })
}

// A document can be answered in words, by someone who doesn't have it.
pub fn fits(value: Value, question: Question) -> Bool {
  match value {
    :option(picked) => question.options.has(picked)
    :text(_) => question.kind is :text | :document
    :amount(_) => question.kind is :amount
    :date(_) => question.kind is :date
    :files(_) => question.kind is :document
  }
}
