import ./samples { on, rule }

fn in_2027(text: Str) -> Text {
  rule(text)
    .dates([on("2027-03-28")])
    .filter(date => date.year == 2027)
    .map(date => "{date}")
    .join(" ")
}

test "each form of rule finds its date" {
  expect in_2027(each("March 25", "25 march", " MARCH  25 ")) == "2027-03-25"
  expect in_2027("Easter") == "2027-03-28"
  expect in_2027("1 day before Easter") == "2027-03-27"
  expect in_2027("46 days before Easter") == "2027-02-10"
  expect in_2027("39 days after Easter") == "2027-05-06"
  expect in_2027("Sunday before Easter") == "2027-03-21"
  expect in_2027("Sunday on or before Easter") == "2027-03-28"
  expect in_2027("7th Sunday after Easter") == "2027-05-16"
  expect in_2027("4th Sunday before December 25") == "2027-11-28"
  expect in_2027("4th Thursday on or after November 1") == "2027-11-25"
}

test "a rule may cross the new year" {
  expect in_2027("2nd Sunday after December 25") == "2027-01-03"
  expect in_2027("Sunday before January 1") == "2027-12-26"
}

test "February 29 falls on February 28 in a common year" {
  expect rule("February 29").dates([on("2027-03-28")])
    == [on("2026-02-28"), on("2027-02-28"), on("2028-02-29")]
}

test "anything else is refused" {
  text = each(
    "",
    "after",
    "after Easter",
    "February 30",
    "March 0",
    "Smarch 1",
    "March",
    "-1 days after Easter",
    "350 days after Easter",
    "50th Sunday after Easter",
    "0th Sunday after Easter",
    "123 Sunday after Easter",
    "99999999999999999999 days after Easter",
    "Sunday after Sunday after Easter",
    "é€ Sunday after Easter",
  )
  expect DateRule.read(text) is none
}

test "a rule reads back from its text" (written: DateRule) {
  expect DateRule.read(written.text()) == written
}

test "a month and day reads back from its text" (written: MonthDay) {
  expect MonthDay.read(written.text()) == written
}

test "a month and day is read in either order, and in no other form" {
  expect MonthDay.read(each("June 28", "28 June", " JUNE  28 ")) == MonthDay { month: 6, day: 28 }

  text = each(
    "",
    "June",
    "June 31",
    "June 28 2024",
    "2024-06-28",
    "Easter",
    "57 days after Easter",
    "0 days after June 28",
    "Sunday before June 28",
  )
  expect MonthDay.read(text) is none
}

test "a weekday is the one found by counting day by day" (
  sought: NthWeekday,
  direction: Direction,
  day: time.Day,
) {
  anchor = Date { year: 2027, month: 3, day }
  var date = anchor
  var seen = if sought.counts_anchor and anchor.weekday() == sought.weekday { 1 } else { 0 }
  while seen < sought.nth {
    date = date.plus_days(if direction is :after { 1 } else { -1 }) else panic("it's near 2027")
    if date.weekday() == sought.weekday { seen += 1 }
  }

  expect DateRule { distance: :to_weekday(sought), direction, anchor: :easter }.dates([anchor])
    == [date]
}
