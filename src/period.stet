// Picks the lines between two counts out of a book or a waste log that runs on.
import time { Date }
import ./input { Source }

// Both ends are included. One of them may be left open.
pub data Period { from: Date?, to: Date? }
  where from is not none or to is not none, are_in_order(from, to)

pub fn are_in_order(from: Date?, to: Date?) -> Bool {
  (some(first), some(last)) = (from, to) else return true
  first <= last
}

pub fn Period.has(self, day: Date) -> Bool {
  is_early = @from is some(first) and day < first
  is_late = @to is some(last) and day > last
  not is_early and not is_late
}

// A line of the book or of the waste log.
pub trait Dated {
  written_date(self) -> Str
  line_number(self) -> Int
}

// Returns the lines that are dated within the period, in the order of the file. A line whose date
// can't be read might be one of them, so it's refused.
pub fn Period.pick<T: Dated + Copy>(self, lines: [T], source: Source) -> List<T> {
  var picked = List<T>()
  for line in lines {
    day = Date.parse(line.written_date()) else fail source.mistake(
      line.line_number(),
      "date: \"{line.written_date()}\" isn't a day, such as 2027-01-04, so the line can't be "
        + "placed in or out of the period",
    )

    if @has(day) { picked.push(line) }
  }

  picked
}
