// A run of dates, whose days are numbered from 0.
import time { Date }

// Both ends are included.
pub data Span { first: Date, last: Date }

pub fn Span.has(self, date: Date) -> Bool {
  claim result == (0 <= @offset(date) <= @offset(@last))

  @first <= date <= @last
}

internal fn Span.size(self) -> Size { @number_of(@last) + 1 }

internal fn Span.number_of(self, date: Date) -> Size { time.days_between(@first, date) }

// The same, for any date. One before the span is below 0.
internal spec fn Span.offset(self, date: Date) -> Int { date.day_number() - @first.day_number() }

internal fn Span.date_of(self, number: Size) -> Date {
  claim @offset(result) == number

  @first.plus_days(number) else panic("a day's number lies within its span")
}
