// A client's checklist as a screen shows it.
import ../share/answer { Answer }
import ../share/question { Question, Topic }
import ./checklist { Checklist }
import ./folder { Folder }

pub data Item {
  question: Question,
  answer: Answer,

  // A follow-up is in its parent's topic, and one level deeper.
  topic: Topic,
  depth: Int,

  // How many checks on other questions a change to this answer would clear.
  checks_beneath: Int,
}

// `retired` has the answers that are kept, though their questions no longer apply.
pub data Sheet { applying: List<Item> = [], retired: List<Item> = [] }

pub fn Sheet.new(checklist: Checklist, folder: Folder) -> Sheet {
  applying = folder.applying(checklist)
  var sheet = Sheet {}, positions = Map<Text, (Topic, Int)>()
  for question in checklist.questions {
    (topic, depth) = position(question, positions)
    positions[question.id] = (topic, depth)
    answer = folder.answer(question.id)
    checks_beneath = checklist.branch(question.id)
      .count(id => id != question.id and folder.answer(id).review is :checked)
    item = Item { question, answer, topic, depth, checks_beneath }
    if applying.has(question.id) {
      sheet.applying.push(item)
    } else if answer.value is not none {
      sheet.retired.push(item)
    }
  }

  sheet
}

fn position(question: Question, earlier: Map<Text, (Topic, Int)>) -> (Topic, Int) {
  match question.place {
    :topic(topic) => (topic, 0)
    :follow_up(condition) => {
      (topic, depth) = earlier.get(condition.parent_id) else panic("a parent comes first")
      (topic, depth + 1)
    }
  }
}
