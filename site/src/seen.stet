// What a preparer is taken to have seen of a client's year. The screen follows changes that they
// may not notice, so both helpers here start from what it was loaded with. src/marks.stet has the
// server's side.
//
// They're separate because they move on at different times. "I've read it" lets one answer be
// checked, but doesn't let the year be closed over it. A refused closing has told the preparer to
// look again, so the next may go through, but it hasn't shown them any answer.
import ../../share/year { Year }
import ../../src/marks { Mark }
import ../../src/sheet { Item, Sheet }

// Guards checking and sending back, one at a time or by "Mark all checked". It keeps each answer's
// revision until the preparer says that they've read a later one.
pub helper tracking_reads(year: Year, sheet: Sheet) {
  // This includes retired answers, which may come back unchanged. Revisions start again each year.
  var revisions =
    Map.of(sheet.applying + sheet.retired, item => ((year, item.question.id), item.answer.revision))

  pub fn is_read(item: Item) -> Bool {
    item.answer.revision == (@revisions.get((year, item.question.id)) else 0)
  }

  pub fn note_read(item: Item) { @revisions[(year, item.question.id)] = item.answer.revision }
}

// Guards closing. It keeps the year's marks until the preparer is told to look again.
pub helper tracking_marks(year: Year, marks: Map<Text, Mark>) {
  var kept = marks
  var kept_year = year
  var is_warned = false
  pub live marks_seen = @kept

  pub fn note_warning() { @is_warned = true }

  // This is a task, since a handler has only the marks from before it waited.
  task catch_up {
    run while @is_warned or year != @kept_year

    @kept = marks

    // If the screen moves on to a new year, all that they know of it is that it starts blank.
    if year != @kept_year { @kept.retain((_, mark) => mark.revision == 0) }
    (@kept_year, @is_warned) = (year, false)
  }
}
