// The dates within which a feast exists, or an intention is on the list.
import time { Date }

// Both ends are included, and one that's left out sets no limit.
pub data Period { from: Date?, until: Date? }

pub fn Period.has(self, date: Date) -> Bool {
  claim result == is_within(date, @from, @until)

  are_in_order(@from, date) and are_in_order(date, @until)
}

pub fn Period.ends_before_it_begins(self) -> Bool { not are_in_order(@from, @until) }

pub fn Period.shares_a_day_with(self, other: Period) -> Bool {
  claim every date: Date {
    if is_within(date, @from, @until) and is_within(date, other.from, other.until) { result }
  }

  are_in_order(@from, other.until) and are_in_order(other.from, @until)
}

fn are_in_order(earlier: Date?, later: Date?) -> Bool {
  claim result
    == not (earlier is some(one) and later is some(other) and one.day_number() > other.day_number())

  first = earlier else return true
  last = later else return true
  first <= last
}

pub spec fn is_within(date: Date, from: Date?, until: Date?) -> Bool {
  (from else date).day_number() <= date.day_number() <= (until else date).day_number()
}
