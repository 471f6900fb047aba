// Edits to the checklist. Each keeps a question's follow-ups straight after it, or else refuses.
import calls
import ../share/question { Place, Question, Topic }
import ./checklist { Checklist, is_in_order }

// Adds a question after the others in its place, or replaces the one that has its id.
pub fn with_question(checklist: Checklist, question: Question) -> Checklist {
  claim if succeeds {
    result.questions.has(question) and differ_only_in(question.id, checklist, result)
  }

  var questions = copy checklist.questions
  if questions.find_where(it => it.id == question.id) is some(at) {
    questions[at] = question
  } else {
    questions.push(question)
  }

  arranged(questions)
}

// Puts a question just before another in the same place, or else last there.
pub fn with_question_before(checklist: Checklist, question: Question, next_id: Text?) -> Checklist {
  claim if succeeds {
    result.questions.has(question) and differ_only_in(question.id, checklist, result)
  }

  var questions = checklist.questions.filter(it => it.id != question.id)
  at = questions.find_where(it => it.id == next_id) else questions.size
  questions.insert(at, question)
  arranged(questions)
}

pub fn without_question(checklist: Checklist, id: Str) -> Checklist {
  claim if succeeds {
    result.get(id) is none and differ_only_in(id, checklist, result)
  }

  if checklist.branch(id).size > 1 {
    fail calls.invalid("That question has follow-ups. Move or delete those first.")
  }

  arranged(checklist.questions.filter(it => it.id != id))
}

// Whether every other question is just as it was, with none added and none lost.
pub spec fn differ_only_in(id: Str, before: Checklist, after: Checklist) -> Bool {
  (every question in before.questions { question.id == id or after.questions.has(question) })
    and every question in after.questions { question.id == id or before.questions.has(question) }
}

// Puts questions in the order in which they're read. Those that share a place keep their order.
pub fn arranged(questions: [Question]) -> Checklist {
  claim if succeeds {
    (every question in questions { result.questions.has(question) })
      and every question in result.questions { questions.has(question) }
  }

  for question in questions { check_condition(questions, question) }

  var ordered = List<Question>()
  var pending = Topic.all.flat_map(topic => questions.filter(it => it.place == :topic(topic)))
  pending.reverse()
  while pending.pop() is some(question) {
    pending.append(questions.filter(it => it.parent_id() == question.id).reversed())
    ordered.push(question)
  }

  // Questions that depend on each other in a ring can't be reached from any topic.
  if ordered.size != questions.size or not is_in_order(ordered) {
    fail calls.invalid("A question can't depend on itself, or on one of its own follow-ups.")
  }

  // There are as many as there were, and no two are the same, so none can be missing.
  proof pigeonhole(ordered, question => question, questions)
  Checklist { questions: ordered }
}

// Refuses a follow-up that no answer could open.
fn check_condition(questions: [Question], question: Question) {
  :follow_up(condition) = question.place else return
  parent = questions.first_where(it => it.id == condition.parent_id)
    else fail calls.invalid("The question that this depends on has been deleted.")

  if parent.options.is_empty() {
    fail calls.invalid(
      "“{parent.prompt}” can only have follow-ups if its answer is picked from a list."
    )
  }

  if condition.answers.is_empty() {
    fail calls.invalid("Tick at least one answer that opens this question.")
  }

  if condition.answers.first_where(answer => not parent.options.has(answer)) is some(missing) {
    fail calls.invalid(
      "“{question.prompt}” is asked after “{missing}”, so that has to be a choice."
    )
  }
}
