data Line { date: Text, number: Int }

Line is Dated {
  fn written_date(self) -> Str { @date }
  fn line_number(self) -> Int { @number }
}

// An end that's "" is left open. The lines are numbered from 1.
fn numbers_picked(from: Str, to: Str, dates: [Str]) -> List<Int> {
  lines = List.filled_by(dates.size, at => Line { date: dates[at], number: at + 1 })
  Period { from: Date.parse(from), to: Date.parse(to) }.pick(lines, :book).map(line => line.number)
}

test "a period includes both of its ends, and its lines may be in any order" {
  dates = ["2027-01-10", "2027-01-03", "2027-01-04", "2027-01-11", "2026-01-06", "2027-01-04"]
  expect numbers_picked("2027-01-04", "2027-01-10", dates) == [1, 3, 6]
  expect numbers_picked("2027-01-04", "2027-01-04", dates) == [3, 6]
  expect numbers_picked("2027-01-04", "", dates) == [1, 3, 4, 6]
  expect numbers_picked("", "2027-01-04", dates) == [2, 3, 5, 6]
  expect numbers_picked("2027-01-05", "2027-01-09", dates).is_empty()
}

test "a period may run over the new year or a leap day, and an open end has no limit" {
  dates = ["0000-01-01", "2026-12-31", "2027-01-01", "2028-02-29", "9999-12-31"]
  expect numbers_picked("2026-12-28", "2027-01-03", dates) == [2, 3]
  expect numbers_picked("2028-02-28", "2028-03-01", dates) == [4]
  expect numbers_picked("2028-03-01", "", dates) == [5]
  expect numbers_picked("", "2026-12-30", dates) == [1]
  expect numbers_picked("2027-01-04", "", []).is_empty()
}

test "a line is refused unless its date is a real day in that form, wherever it seems to fall" {
  date = each(
    "",
    "Mon",
    "4.1.2027",
    "2027/01/05",
    "2027-1-5",
    "27-01-05",
    "+027-01-05",
    "2027-01-05 am",
    "2027-01-05T09:00",
    "2027-02-29",
    "2026-13-01",
    "2027-01-00",
  )
  (from, to) = each(("2027-01-04", "2027-01-10"), ("2027-01-04", ""), ("", "2027-01-10"))
  expect numbers_picked(from, to, ["2027-01-05", date]) fails input.Mistake { line: 2, .. }
}
