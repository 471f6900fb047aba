// Questions for an ordinary US return, which a new office can start from.
import ../share/question { Condition, Help, Kind, Place, Prompt, Question, yes_or_no }

pub fn all() -> List<Question> {
  household() + income() + property() + deductions_and_payments()
}

fn household() -> List<Question> {
  [
    pick("status", :topic(:about_you), "What was your marital status on December 31?", [
      "Single",
      "Married",
      "Divorced or separated",
      "Widowed",
    ]),
    ask(
      "spouse",
      after("status", "Married"),
      :text,
      "What is your spouse's full name?",
      "As it appears on their Social Security card.",
    ),
    ask("moved", :topic(:about_you), :yes_no, "Did you move last year?"),
    ask("moved-on", after("moved"), :date, "When did you move?"),
    ask("address", after("moved"), :text, "What is your new address?"),
    ask("dependents", :topic(:family), :yes_no, "Did you support any children or relatives?"),
    ask(
      "dependent-names",
      after("dependents"),
      :text,
      "Who are they?",
      "Give each person's name, date of birth and relation to you.",
    ),
    ask("care", after("dependents"), :yes_no, "Did you pay for care so that you could work?"),
    ask("care-cost", after("care"), :amount, "How much did you pay for care?"),
  ]
}

fn income() -> List<Question> {
  [
    ask("employed", :topic(:income), :yes_no, "Did you work for an employer?"),
    ask(
      "w2",
      after("employed"),
      :document,
      "Your W-2 from each employer",
      "A PDF or a clear photo is fine.",
    ),
    ask("freelance", :topic(:income), :yes_no, "Did you freelance or run a business?"),
    ask(
      "takings",
      after("freelance"),
      :amount,
      "What did the business take in?",
      "Before any expenses.",
    ),
    ask("expenses", after("freelance"), :document, "A summary of your business expenses"),
    ask("invested", :topic(:income), :yes_no, "Did you earn interest or sell investments?"),
    ask("1099", after("invested"), :document, "Your 1099 from each bank or broker"),
  ]
}

fn property() -> List<Question> {
  [
    ask("mortgage", :topic(:property), :yes_no, "Did you pay a mortgage on your home?"),
    ask("1098", after("mortgage"), :document, "Form 1098 from your lender"),
    ask(
      "rental",
      :topic(:property),
      :yes_no,
      "Do you own a rental property?",
      "A spare room or a vacation home counts.",
    ),
    ask(
      "rent",
      after("rental"),
      :amount,
      "How much rent did you receive?",
      "The total for the year.",
    ),
    ask("repairs", after("rental"), :yes_no, "Did you pay for repairs to the rental?"),
    ask("repair-cost", after("repairs"), :amount, "What did the repairs cost?"),
  ]
}

fn deductions_and_payments() -> List<Question> {
  [
    ask("charity", :topic(:deductions), :yes_no, "Did you give to charity?"),
    ask("given", after("charity"), :amount, "How much did you give in all?"),
    ask("estimated", :topic(:payments), :yes_no, "Did you make estimated tax payments?"),
    ask("paid", after("estimated"), :amount, "How much estimated tax did you pay?"),
  ]
}

fn ask(id: Str, place: Place, kind: Kind, prompt: Prompt, help: Help = "") -> Question {
  Question { id, prompt, help, kind, place, options: if kind is :yes_no { yes_or_no } else { [] } }
}

fn pick(id: Str, place: Place, prompt: Prompt, options: List<Text>) -> Question {
  Question { id, prompt, kind: :choice, place, options }
}

fn after(parent_id: Str, answer: Str = "Yes") -> Place {
  :follow_up(Condition { parent_id, answers: [Text(answer)] })
}
