// A question, as the preparer wrote it.

// A form shows the message that follows each `where`.
pub type Prompt = Text
  where not it.is_blank() and it.char_count() <= 300, "Enter a question of up to 300 characters."

pub type Help = Text where it.char_count() <= 1_000, "Keep the help to 1,000 characters."

// A checklist has its topics in this order.
pub table Topic | title: Str {
  about_you     | "About you"
  family        | "Family"
  income        | "Income"
  property      | "Home and property"
  deductions    | "Deductions"
  payments      | "Payments"
  other         | "Anything else"
}

pub table Kind | title: Str {
  yes_no       | "Yes or no"
  choice       | "One of several"
  text         | "Text"
  amount       | "Dollar amount"
  date         | "Date"
  document     | "Document"
}

// Yes or no is a kind of choice.
pub fn Kind.is_like(self, other: Kind) -> Bool {
  self == other or (self is :yes_no | :choice and other is :yes_no | :choice)
}

// A follow-up is asked when the question `parent_id` has any of these answers.
pub data Condition { parent_id: Text, answers: List<Text> }

// A question is either put to everyone, under a topic, or follows up another.
pub type Place = topic(Topic) | follow_up(Condition)

pub data Question {
  key id: Text,
  prompt: Prompt,
  help: Help = "",
  kind: Kind,

  // The answers to pick from. Only a question that has some can have follow-ups.
  options: List<Text> = [],
  place: Place,

  // A paused question is put to nobody, and nor are its follow-ups.
  is_paused: Bool = false,
}

pub const yes_or_no: List<Text> = ["Yes", "No"]

pub fn Question.parent_id(self) -> Text? {
  if @place is :follow_up(condition) { condition.parent_id } else { none }
}
