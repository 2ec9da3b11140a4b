// Picks the lines between two counts out of a book or a waste log that runs on.
import time { Date }
import ./input { Source }

// Both ends are included. One of them may be left open.
pub data Period { from: Date?, to: Date? }
  where from is not none or to is not none, are_in_order(from, to)

pub fn are_in_order(from: Date?, to: Date?) -> Bool {
  (some(first), some(last)) = (from, to) else return true
  first <= last
}

pub fn Period.has(self, day: Date) -> Bool {
  // By the calendar, the day is neither before the first nor after the last.
  claim result == ((@from else day).day_number() <= day.day_number() <= (@to else day).day_number())

  is_early = @from is some(first) and day < first
  is_late = @to is some(last) and day > last
  not is_early and not is_late
}

// If one period starts on the day after another ends, no day is charged to both, and none is lost
// between them.
pub proof fn periods_meet(earlier: Period, later: Period, day: Date) {
  require earlier.to is some(last)
    and later.from is some(first)
    and first.day_number() == last.day_number() + 1
  claim not (earlier.has(day) and later.has(day))
  claim if (earlier.from else day) <= day <= (later.to else day) {
    earlier.has(day) or later.has(day)
  }
}

// A line of the book or of the waste log.
pub trait Dated {
  written_date(self) -> Str
  line_number(self) -> Int
}

// Returns the lines that are dated within the period, in the order of the file. A line whose date
// can't be read might be one of them, so it's refused.
pub fn Period.pick<T: Dated + Copy>(self, lines: [T], source: Source) -> List<T> {
  // No line is left out for a date that can't be read, and nothing else is refused.
  claim succeeds == lines.all(line => Date.parse(line.written_date()) is not none)
  claim if succeeds {
    result == lines.filter(line => Date.parse(line.written_date()) is some(day) and @has(day))
  }

  var picked = List<T>()
  for line in lines {
    day = Date.parse(line.written_date()) else fail source.mistake(
      line.line_number(),
      "date: \"{line.written_date()}\" isn't a day, such as 2027-01-04, so the line can't be "
        + "placed in or out of the period",
    )

    if @has(day) { picked.push(line) }
  }

  picked
}
