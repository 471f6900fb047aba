// The office's questions, and how they depend on each other.
import ../share/question { Question }

pub data Checklist { questions: List<Question> = [] } where is_in_order(questions)

// No id comes twice, and each follow-up comes after its parent, so none can depend on itself.
pub fn is_in_order(questions: [Question]) -> Bool {
  every at in 0..questions.size {
    (every earlier in 0..at { questions[earlier].id != questions[at].id })
      and (if questions[at].place is :follow_up(condition) {
        any earlier in 0..at { questions[earlier].id == condition.parent_id }
      } else {
        true
      })
  }
}

pub fn Checklist.get(self, id: Str) -> Question? {
  @questions.first_where(question => question.id == id)
}

// Returns `id`, and the id of every question beneath it.
pub fn Checklist.branch(self, id: Str) -> Set<Text> {
  claim result.has(id)
  claim every other in result { other == id or @questions.any(it => it.id == other) }
  claim every question in @questions {
    result.has(question.id) == (question.id == id or follows_one_of(question, result))
  }

  var found = Set<Text>()
  found.add(id)
  for question in @questions {
    if question.place is :follow_up(condition) and found.has(condition.parent_id) {
      found.add(question.id)
    }
  }

  found
}

spec fn follows_one_of(question: Question, ids: Set<Text>) -> Bool {
  question.place is :follow_up(condition) and ids.has(condition.parent_id)
}

// Returns the questions that now ask for another kind of thing.
pub fn recast_ids(before: Checklist, after: Checklist) -> List<Text> {
  if after == before { return [] }
  after.questions.filter_map(question => {
    was = try before.get(question.id)
    if was.kind.is_like(question.kind) { none } else { some(question.id) }
  })
}
