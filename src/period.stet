// The dates within which a feast exists, or an intention is on the list.
import time { Date }

// Both ends are included, and one that's left out sets no limit.
pub data Period { from: Date?, until: Date? }

pub fn Period.has(self, date: Date) -> Bool {
  claim result == is_within(date, @from, @until)

  are_in_order(@from, date) and are_in_order(date, @until)
}

pub fn Period.ends_before_it_begins(self) -> Bool { not are_in_order(@from, @until) }

pub fn Period.shares_a_day_with(self, other: Period) -> Bool {
  claim every date: Date {
    if is_within(date, @from, @until) and is_within(date, other.from, other.until) { result }
  }

  claim result == not (ends_before(self, other) or ends_before(other, self))

  are_in_order(@from, other.until) and are_in_order(other.from, @until)
}

// Finds the first entry that shares a day with an earlier one of the same key.
pub fn find_overlap<K: Key + Copy + Owned>(entries: [(K, Period)]) -> Size? {
  claim if result is none {
    every later, (key, period) in entries {
      every (other_key, other) in entries[..later] {
        other_key != key or ends_before(other, period) or ends_before(period, other)
      }
    }
  }

  var seen = Map<K, List<Period>>()
  for at, (key, period) in entries {
    invariant every earlier in 0..at {
      seen.get(entries[earlier].0) is some(periods) and periods.has(entries[earlier].1)
    }

    edit periods = seen.get_or_insert(key, [])
    if periods.any(other => other.shares_a_day_with(period)) { return at }
    periods.push(period)
  }

  none
}

fn are_in_order(earlier: Date?, later: Date?) -> Bool {
  claim result
    == not (earlier is some(one) and later is some(other) and one.day_number() > other.day_number())

  first = earlier else return true
  last = later else return true
  first <= last
}

pub spec fn is_within(date: Date, from: Date?, until: Date?) -> Bool {
  (from else date).day_number() <= date.day_number() <= (until else date).day_number()
}

pub spec fn ends_before(one: Period, other: Period) -> Bool {
  one.until is some(last) and other.from is some(first) and last.day_number() < first.day_number()
}
