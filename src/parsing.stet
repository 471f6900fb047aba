// Reads what a client has entered as an answer to a question.
import calls
import time
import unicode
import ../share/answer { Dollars, Value }
import ../share/question { Question }
import ./folder_rules
import ./visible_text

pub fn read_value(question: Question, entry: Str) -> Value {
  claim if succeeds { folder_rules.fits(result, question) }
  claim if succeeds and result is :date(day) { 1900 <= day.year <= 2100 }

  text = unicode.trim(entry)
  match question.kind {
    :yes_no | :choice if question.options.has(text) => :option(text)
    :yes_no | :choice => fail calls.invalid("Pick one of the choices.")
    :text | :document if not visible_text.shows_nothing(text) => :text(text)
    :text | :document => fail calls.invalid("Write an answer first.")
    :amount => :amount(
      read_amount(text) else fail calls.invalid("Enter dollars and cents, such as 1,250.00.")
    )
    :date => :date(read_date(text))
  }
}

fn read_date(text: Str) -> time.Date {
  claim if succeeds { 1900 <= result.year <= 2100 }

  parsed = time.Date.parse(text)
  if parsed is some(day) and 1900 <= day.year <= 2100 { return day }

  // A browser's date field takes a year of five or six digits, which doesn't parse.
  has_long_year = text.find('-') is some(5 | 6)
  if parsed is none and not has_long_year { fail calls.invalid("Enter a whole date.") }
  fail calls.invalid("Enter a date in the years 1900 to 2100.")
}

// Reads an amount such as "1250", "$1,250.5", "$ .50" or, for a loss, "-$80".
fn read_amount(text: Str) -> Dollars? {
  sign = if text.starts_with("-") { "-" } else { "" }
  unsigned = text.strip_prefix("-") else text
  number = match unsigned.strip_prefix("$") {
    some(rest) => unicode.split_prefix_where(rest, character => character.is_space()).1
    none => unsigned
  }

  (before_point, after_point) = number.cut('.')
  cents = after_point else ""
  dollars = if before_point.is_empty() and not cents.is_empty() { "0" } else { before_point }
  if not is_grouped_in_threes(dollars) or not is_cents(cents) { return none }
  Dollars.read("{sign}{dollars.replace(",", "")}.{cents}")
}

// Someone who writes "18.400" doesn't mean 18.40.
fn is_cents(text: Str) -> Bool { text.size <= 2 and text.bytes.all(byte => byte.is_digit()) }

// Someone who writes "12,50" doesn't mean 1,250, and "0,250" isn't 250.
fn is_grouped_in_threes(dollars: Str) -> Bool {
  groups = dollars.split(',').list()
  if groups.any(group => group.parse_digits(10) is none) { return false }
  if groups.size == 1 { return true }
  groups[0].size <= 3 and not dollars.starts_with("0") and groups[1..].all(group => group.size == 3)
}
