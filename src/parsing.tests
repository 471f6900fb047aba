import ../share/entry { amount_text, entry_for }
import ../share/question { Kind }
import ./checklist { yes_no }

fn read_as(kind: Kind, text: Str) -> Text {
  entry_for(read_value(Question { ..yes_no("a"), kind }, text))
}

expect read_as(:amount, " $18400 ") == "18,400.00"
expect read_as(:amount, "1,250.5") == "1,250.50"
expect read_as(:amount, "-$0.07") == "-0.07"
expect read_as(:date, "2026-02-28") == "2026-02-28"
expect read_as(:date, "2026-02-29") fails _
expect read_as(:text, "\u{a0} ") fails _
expect read_as(:yes_no, "Maybe") fails _

test "an amount that could be misread is refused" {
  text =
    each("", "12,50", "1.250,00", "1234,567", "1.005", "--5", "5k", "1e3", "99999999999999999999")
  expect read_amount(text) is none
}

test "every amount reads back as it's shown" (cents: Int) {
  amount = Dollars.units(cents)
  expect read_amount(amount_text(amount, each("", "$"))) == amount
}

test "an amount that's written with points and commas the other way round is refused" {
  expect read_amount(each("18.400", "1.000", "0,250")) is none
}
