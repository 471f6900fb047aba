// The tax years that a client works on, one at a time.

pub type Year = Int where 2000 <= it <= 2100, "Enter a year from 2000 to 2100."

// All that was saved before there were years is for this one.
pub const original_year: Year = 2026

// A client's invitation sets `first`. Their years before `current` are past.
pub data Years { first: Year, current: Year } where first <= current

// Oldest first.
pub fn Years.all(self) -> List<Year> {
  List.filled_by(@current - @first + 1, at => Year(@first + at))
}
