import ../share/entry { amount_text, entry_for }
import ../share/question { Kind }
import ./helpers/samples { yes_no }

fn read_as(kind: Kind, text: Str) -> Text {
  entry_for(read_value(Question { ..yes_no("a"), kind }, text))
}

expect read_as(:amount, " $18400 ") == "18,400.00"
expect read_as(:amount, "1,250.5") == "1,250.50"
expect read_as(:amount, "-$0.07") == "-0.07"
expect read_as(:date, "2026-02-28") == "2026-02-28"
expect read_as(:date, each("2026-02-29", "")) fails e and e.message == "Enter a whole date."
expect read_as(:text, "\u{a0} ") fails _
expect read_as(:yes_no, "Maybe") fails _

test "an amount that could be misread is refused" {
  text =
    each("", "12,50", "1.250,00", "1234,567", "1.005", "--5", "5k", "1e3", "99999999999999999999")
  expect read_amount(text) is none
}

test "an amount needs no dollars before its point, and may have a space after its dollar sign" {
  (text, read) = each((".50", "0.50"), ("$.50", "0.50"), ("-.5", "-0.50"), ("$ 5", "5.00"))
  expect read_as(:amount, text) == read
  expect read_as(:amount, each(".", "$", ".500", "1 250", "18.400", "12,50")) fails _
}

test "every amount reads back as it's shown" (cents: Int) {
  amount = Dollars.units(cents)
  expect read_amount(amount_text(amount, each("", "$"))) == amount
}

test "an amount that's written with points and commas the other way round is refused" {
  expect read_amount(each("18.400", "1.000", "0,250")) is none
}

// The ways in which someone in the US might write this many cents.
fn spellings(cents: Int) -> List<Text> {
  (dollars, rest) = (cents / 100, cents % 100)
  var endings: List<Text> = [".{rest.zero_pad(2)}"]
  if rest % 10 == 0 { endings.push(".{rest / 10}") }
  if rest == 0 { endings.append(["", "."]) }

  wholes = List.filled_by(13, width => dollars.zero_pad(width)) + [dollars.with_commas()]
  written = wholes.flat_map(whole => endings.map(ending => whole + ending))
  if dollars == 0 { written + endings.filter(ending => ending.size > 1) } else { written }
}

test "every way of writing an amount is read as that amount" (drawn: u32) {
  for cents in [Int(drawn), drawn % 100] {
    for symbol in ["", "$", "$ ", "$\u{a0}"] {
      for text in spellings(cents) {
        expect read_amount("{symbol}{text}") == Dollars.units(cents)
        expect read_amount("-{symbol}{text}") == Dollars.units(-cents)
      }
    }
  }
}

test "nothing else is read as that amount" {
  digits: [Str] = ["", "0", "5", "00", "18", "50", "000", "005", "400", "1250"]
  marks: [Str] = ["", ".", ",", "e", "-", " "]
  parts = marks.flat_map(mark => digits.map(run => Text("{mark}{run}")))
  (symbol, first) = (each("", "$", "$ "), each(digits))
  for second in parts {
    for third in parts {
      text: Text = "{first}{second}{third}"
      amount = read_amount("{symbol}{text}") else continue

      // With nothing in front of it, a minus is a sign. After a dollar sign, a space is padding.
      number = if symbol == "" { text.strip_prefix("-") else text } else { text.trim_start() }
      expect spellings(amount.units.abs()).has(number)
      expect (amount.units < 0) == (text.starts_with("-") and amount.units != 0)
    }
  }
}

test "a date is read exactly when its year is from 1900 to 2100" {
  for year in 0..=10_000 {
    for day in ["01-01", "12-31"] {
      text: Text = "{year.zero_pad(4)}-{day}"
      if 1900 <= year <= 2100 {
        expect read_as(:date, text) == text
      } else {
        expect read_as(:date, text) fails e and e.message.contains("1900 to 2100")
      }
    }
  }
}

test "one character is an answer exactly when it shows, and any may come with a letter" {
  set_time_limit(2m)
  question = Question { ..yes_no("a"), kind: each(Kind.text, Kind.document) }
  hidden = ["Z", "Cc", "Cf", "Default_Ignorable_Code_Point"]
    .flat_map(name => unicode.property_ranges(name) else panic("Unicode has no {name}"))
    .chunks(2)
    .map(range => (range[0], range[1]))
  for code in 0..=0xe_0fff {
    character = Char.of(u32(code)) else continue
    if hidden.any(((first, last)) => first <= code <= last) {
      expect read_value(question, "{character} {character}") fails _
      expect read_value(question, "S{character}m") == Value.text("S{character}m")
    } else {
      expect read_value(question, "{character}") == Value.text("{character}")
    }
  }
}
