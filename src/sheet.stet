// A client's checklist as a screen shows it.
import ../share/answer { Answer, Exchange, Value }
import ../share/question { Question, Topic }
import ./checklist { Checklist }
import ./folder { Folder }

pub data Item {
  question: Question,
  answer: Answer,

  // A reply that awaits a preparer, with its note. A client gets no more of the history than this.
  awaiting: Exchange?,

  // A follow-up is in its parent's topic, and one level deeper.
  topic: Topic,
  depth: Int,

  // How many checks a change to this answer would clear on other questions that apply.
  checks_beneath: Int,
}

// `retired` has the answers that are kept, though their questions no longer apply.
pub data Sheet { applying: List<Item> = [], retired: List<Item> = [] }

pub fn Sheet.new(checklist: Checklist, folder: Folder) -> Sheet {
  claim lists(result.applying, asked(checklist, folder), checklist, folder)
  claim lists(result.retired, set_aside(checklist, folder), checklist, folder)

  applying = folder.applying(checklist)
  var sheet = Sheet {}, positions = Map<Text, (Topic, Int)>()
  for question in checklist.questions {
    invariant every item in sheet.applying { is_true_to(item, checklist, folder) }
    invariant every item in sheet.retired { is_true_to(item, checklist, folder) }

    (topic, depth) = position(question, positions)
    positions[question.id] = (topic, depth)
    answer = folder.answer(question.id)
    checks_beneath = count_checks_beneath(question.id, checklist, folder, applying)
    item = Item { question, answer, awaiting: answer.awaiting(), topic, depth, checks_beneath }
    if applying.has(question.id) {
      sheet.applying.push(item)
    } else if answer.value is not none {
      sheet.retired.push(item)
    }
  }

  sheet
}

fn count_checks_beneath(
  top: Str,
  checklist: Checklist,
  folder: Folder,
  applying: Set<Text>,
) -> Int {
  claim result == checked_beneath(top, checklist, folder, applying).size

  branch = checklist.branch(top)

  // The two lists have the same ids, each once, so neither is longer.
  spec counted = branch.keys()
    .filter(id => id != top and applying.has(id) and folder.answer(id).review is :checked)
  proof pigeonhole(counted, id => id, checked_beneath(top, checklist, folder, applying))
  proof pigeonhole(checked_beneath(top, checklist, folder, applying), id => id, counted)
  branch.count(id => id != top and applying.has(id) and folder.answer(id).review is :checked)
}

fn position(question: Question, earlier: Map<Text, (Topic, Int)>) -> (Topic, Int) {
  match question.place {
    :topic(topic) => (topic, 0)
    :follow_up(condition) => {
      (topic, depth) = earlier.get(condition.parent_id) else panic("a parent comes first")
      (topic, depth + 1)
    }
  }
}

// ## What a sheet should have

pub spec fn asked(checklist: Checklist, folder: Folder) -> [Question] {
  applying = folder.applying(checklist)
  checklist.questions.filter(it => applying.has(it.id))
}

pub spec fn set_aside(checklist: Checklist, folder: Folder) -> [Question] {
  applying = folder.applying(checklist)
  checklist.questions.filter(
    it => not applying.has(it.id) and folder.answer(it.id).value is not none
  )
}

// Whether `items` has just these questions, in order, each with this folder's answer to it.
spec fn lists(items: [Item], questions: [Question], checklist: Checklist, folder: Folder) -> Bool {
  items.map(item => item.question) == questions
    and every item in items { is_true_to(item, checklist, folder) }
}

pub spec fn is_true_to(item: Item, checklist: Checklist, folder: Folder) -> Bool {
  item.answer == folder.answer(item.question.id)
    and item.awaiting == item.answer.awaiting()
    and item.checks_beneath
      == count_checks_beneath(item.question.id, checklist, folder, folder.applying(checklist))
}

spec fn checked_beneath(
  top: Str,
  checklist: Checklist,
  folder: Folder,
  applying: Set<Text>,
) -> [Text] {
  branch = checklist.branch(top)
  folder.answers.keys().filter(id => {
    id != top and branch.has(id) and applying.has(id) and folder.answer(id).review is :checked
  })
}

// The count that a client is warned of is how many other checks on their screen the change clears.
pub fn warning_comes_true(
  checklist: Checklist,
  before: Folder,
  question: Question,
  value: Value?,
  now: Moment,
) -> Bool {
  claim if succeeds { result }

  applying = before.applying(checklist)
  warned_of = count_checks_beneath(question.id, checklist, before, applying)
  var after = copy before
  after.set_value(checklist, question, value, now)
  cleared = before.answers.keys().filter(id => {
    id != question.id
      and applying.has(id)
      and before.answer(id).review is :checked
      and after.answer(id).review is not :checked
  })

  before.answer(question.id).value == value or cleared.size == warned_of
}
