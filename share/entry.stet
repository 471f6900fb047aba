// An answer as it's written in a field, or shown to a reader.
import ./answer { Dollars, Value }

pub type Entry = Text where it.char_count() <= 2_000, "Keep your answer to 2,000 characters."

pub fn entry_for(value: Value?) -> Text {
  match value {
    some(:option(text)) | some(:text(text)) => text
    some(:amount(amount)) => amount_text(amount)
    some(:date(day)) => "{day}"
    some(:files(_)) | none => ""
  }
}

pub fn amount_text(amount: Dollars, symbol: Str = "") -> Text {
  sign = if amount.units < 0 { "-" } else { "" }
  (dollars, cents) = ((amount.units / 100).abs(), (amount.units % 100).abs())
  "{sign}{symbol}{dollars.with_commas()}.{cents.zero_pad(2)}"
}
