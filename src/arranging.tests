// The claims say what an edit keeps. This tests which edits are accepted, and the order they give.
import ./helpers/samples { after, rental_checklist, yes_no }

type Id = rental | let | agent | fees | sold | gifts | tips
type Where = topic(Topic) | under(Id)
type Step = write(Id, Where) | move(Id, Where, next: Id?) | delete(Id)

fn placed(id: Id, place: Where) -> Question {
  match place {
    :topic(topic) => yes_no(id.name, :topic(topic))
    :under(parent) => yes_no(id.name, after(parent.name))
  }
}

fn edited(checklist: Checklist, step: Step) -> Checklist {
  match step {
    :write(id, place) => with_question(checklist, placed(id, place))
    :move(id, place, next) =>
      with_question_before(checklist, placed(id, place), next.map(it => Text(it.name)))
    :delete(id) => without_question(checklist, id.name)
  }
}

// The model takes the step on a flat list, and never refuses.
fn edited_plainly(questions: [Question], step: Step) -> List<Question> {
  match step {
    :write(id, place) if questions.all(it => it.id != id.name) => questions + [placed(id, place)]
    :write(id, place) => questions.map(it => if it.id == id.name { placed(id, place) } else { it })
    :move(id, place, next) => {
      others = questions.filter(it => it.id != id.name)
      if others.all(it => it.id != next?.name) { return others + [placed(id, place)] }
      others.flat_map(it => if it.id == next?.name { [placed(id, place), it] } else { [it] })
    }
    :delete(id) => questions.filter(it => it.id != id.name)
  }
}

// A question, and then each of its follow-ups with theirs.
fn outline(questions: [Question], top: Question) -> List<Question> {
  follow_ups = questions.filter(it => it.place is :follow_up(on) and on.parent_id == top.id)
  [top] + follow_ups.flat_map(it => outline(questions, it))
}

test "an edit gives a plain outline's order, and is refused only if that would lose a question" (
  steps: List<Step>,
) {
  var checklist = rental_checklist()
  for step in steps {
    flat = edited_plainly(checklist.questions, step)
    tops = Topic.all.flat_map(topic => flat.filter(it => it.place == :topic(topic)))
    expected = tops.flat_map(top => outline(flat, top))
    if expected.size < flat.size {
      expect edited(checklist, step) fails _
    } else {
      checklist = edited(checklist, step)
      expect checklist.questions == expected
    }
  }
}
