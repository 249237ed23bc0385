// The rules that relate one day to another, stated of the days that a Calendar returns. Its `day`,
// `days` and `year` each claim `gives` of their answers. Nothing has to call these.
import time
import ./calendar { Calendar, Day }
import ./evening

// An evening is settled between the principals that the two days really have, for a true reason.
pub proof fn an_evening_goes_by_the_traditions_rule(calendar: Calendar, today: Day, tomorrow: Day) {
  require calendar.gives(today), calendar.gives(tomorrow)
  require time.days_between(today.date, tomorrow.date) == 1

  spec rule = calendar.tradition.evenings
  claim today.evening.tomorrow == tomorrow.principal
  claim today.evening.reason.is_eve
    == evening.goes_to_tomorrow(rule, today.principal, tomorrow.principal)
  claim evening.is_true_of(today.evening.reason, rule, today.principal, tomorrow.principal)
}

// One day says that a feast left for another exactly when the other says that it came from there.
// They name the same feast, and agree on what it gave way to.
pub proof fn both_ends_of_a_transfer_agree(calendar: Calendar, from: Day, to: Day) {
  require calendar.gives(from), calendar.gives(to)
  claim every other in from.yielded {
    if other.outcome == :transferred(to.date) {
      to.principal == other.observance and to.arrival is some(arrival) and arrival.from == from.date
    }
  }

  claim if to.arrival is some(arrival) and arrival.from == from.date {
    arrival.gave_way_to == from.principal and any other in from.yielded {
      other.observance == to.principal and other.outcome == :transferred(to.date)
    }
  }
}
