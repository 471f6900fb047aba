// A question as the preparer's form has it.
import calls
import unicode
import ../share/question { Condition, Help, Kind, Prompt, Question, Topic, yes_or_no }
import ./visible_text

pub type ChoiceLines = Text where it.char_count() <= 2_000, "Keep the choices to 2,000 characters."

// `parent_id` is empty for a question that everyone is asked. Only then does `topic` count.
pub data Details {
  prompt: Prompt,
  help: Help = "",
  kind: Kind = :yes_no,
  choices: ChoiceLines = "",
  topic: Topic = :about_you,
  parent_id: Text = "",
  opens_on: List<Text> = [],
}

pub fn Details.new(question: Question) -> Details {
  var details = Details { prompt: question.prompt, help: question.help, kind: question.kind }
  if question.kind is :choice { details.choices = question.options.join("\n") }
  match question.place {
    :topic(topic) => details.topic = topic
    :follow_up(condition) => {
      details.parent_id = condition.parent_id
      details.opens_on = condition.answers
    }
  }

  details
}

pub fn Details.to_question(self, id: Str) -> Question {
  visible_text.check_shows(@prompt, "prompt")
  Question {
    id,
    prompt: @prompt,
    help: @help,
    kind: @kind,
    options: match @kind {
      :yes_no => yes_or_no
      :choice => read_choices(@choices)
      else => []
    },
    place: if @parent_id.is_empty() {
      :topic(@topic)
    } else {
      :follow_up(Condition { parent_id: @parent_id, answers: @opens_on })
    },
  }
}

fn read_choices(lines: Str) -> List<Text> {
  choices = lines.lines()
    .map(line => Text(unicode.trim(line)))
    .filter(it => not visible_text.shows_nothing(it))
  if choices.size < 2 {
    fail calls.invalid("Give at least two choices, one on each line.", field: "choices")
  }

  if Set.of(choices.map(choice => unicode.lower(choice))).size < choices.size {
    fail calls.invalid("Two of those choices are the same.", field: "choices")
  }

  choices
}
