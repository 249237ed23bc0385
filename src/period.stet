// The dates within which a feast exists, or an intention is on the list.
import time { Date }

// Both ends are included, and one that's left out sets no limit.
pub data Period { from: Date?, until: Date? }

pub fn Period.has(self, date: Date) -> Bool {
  claim result == is_within(date, @from, @until)

  are_in_order(@from, date) and are_in_order(date, @until)
}

pub fn Period.ends_before_it_begins(self) -> Bool { not are_in_order(@from, @until) }

fn Period.is_over_before(self, other: Period) -> Bool {
  claim result == ends_before(self, other)

  not are_in_order(other.from, @until)
}

// Finds the first period that shares a day with an earlier one of the same key.
pub fn find_overlap<K: Key + Copy + Owned>(keyed: [(K, Period)]) -> Size? {
  require keyed.all(((_, period)) => not period.ends_before_it_begins())
  claim if result is none {
    every later, (key, period) in keyed {
      every (other_key, other) in keyed[..later] {
        other_key != key or ends_before(other, period) or ends_before(period, other)
      }
    }
  }

  var seen = Map<K, List<Period>>()
  for at, (key, period) in keyed {
    invariant every _, periods in seen { follow_one_another(periods) }
    invariant every earlier in 0..at {
      seen.get(keyed[earlier].0) is some(periods) and periods.has(keyed[earlier].1)
    }

    edit periods = seen.get_or_insert(key, [])
    over = periods.partition_point(other => other.is_over_before(period))
    if periods.get(over) is some(next) and not period.is_over_before(next) { return at }
    periods.insert(over, period)
  }

  none
}

fn are_in_order(earlier: Date?, later: Date?) -> Bool {
  claim result
    == not (earlier is some(one) and later is some(other) and one.day_number() > other.day_number())

  first = earlier else return true
  last = later else return true
  first <= last
}

pub spec fn is_within(date: Date, from: Date?, until: Date?) -> Bool {
  (from else date).day_number() <= date.day_number() <= (until else date).day_number()
}

pub spec fn ends_before(one: Period, other: Period) -> Bool {
  one.until is some(last) and other.from is some(first) and last.day_number() < first.day_number()
}

spec fn follow_one_another(periods: [Period]) -> Bool {
  every i, one in periods {
    not ends_before(one, one) and every j in i + 1..periods.size { ends_before(one, periods[j]) }
  }
}
