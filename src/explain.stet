// Puts each of a day's decisions into a sentence.
import time { Date }
import ./date_rule { sunday, weekday_names }
import ./day { Arrival, Day, Leaving, Yielded }
import ./observance { Observance }

pub fn long_date(date: Date) -> Text {
  "{weekday_names[date.weekday() - 1]} {date.day} {time.month_names[date.month - 1]} {date.year}"
}

// Explains all that was moved to or from this day, or set aside on it.
pub fn moves(day: Day) -> List<Text> {
  // Each feast that gave way gets its sentence, and so does one that was transferred here.
  claim every other in day.yielded {
    if not other.observance.is_seasonal { result.has(collision(other, day.principal)) }
  }

  claim if day.arrival is some(arrival) { result.has(transfer(day.principal, arrival)) }

  var sentences =
    day.leap_day_feasts.map(name => "{name} falls here, since {day.date.year} has no February 29.")
  if day.arrival is some(arrival) { sentences.push(transfer(day.principal, arrival)) }
  for other in day.yielded {
    if not goes_without_saying(other, day.date) { sentences.push(collision(other, day.principal)) }
  }

  if evening(day) is some(sentence) { sentences.push(sentence) }
  if prayer(day) is some(sentence) { sentences.push(sentence) }
  for name in day.list_changes.joining { sentences.push("\"{name}\" joins the list today.") }
  for leaving in day.list_changes.leaving { sentences.push(farewell(leaving)) }
  sentences
}

// Nearly every feast replaces a season's weekday, and saying so would bury the real moves.
fn goes_without_saying(yielded: Yielded, date: Date) -> Bool {
  yielded.observance.is_seasonal
    and date.weekday() != sunday
    and yielded.outcome is :omitted(:by_its_own_rule)
}

fn transfer(feast: Observance, arrival: Arrival) -> Text {
  claim result.starts_with("{feast.name} is transferred from ")

  "{feast.name} is transferred from {long_date(arrival.from)}, "
    + "where it gave way to {arrival.gave_way_to.title()}."
}

fn collision(yielded: Yielded, principal: Observance) -> Text {
  claim result.starts_with("{yielded.observance.title()} gives way to {principal.name}, ")

  loser = yielded.observance
  why = if principal.outranks(loser) {
    "which ranks higher"
  } else if loser.is_seasonal {
    "a feast of the same rank"
  } else {
    "which has the same rank but is listed first"
  }

  side = if loser.remedy is :transfer_earlier { "previous" } else { "next" }
  outcome = match yielded.outcome {
    :transferred(to) => "transferred to the {side} open day, {long_date(to)}"
    :mentioned => "mentioned"
    :omitted(:by_its_own_rule) => "omitted, as its rule says"
    :omitted(:no_mentions_allowed) => "omitted, since the day allows no mentions"
  }

  var sentence = "{loser.title()} gives way to {principal.name}, {why}, and is {outcome}."
  if loser.remedy.is_transfer() and yielded.outcome is not :transferred(_) {
    limit = loser.rank.transfer_within_days.with_noun("day", "days")
    searched = if not yielded.needs_more_easters {
      "in the {side} {limit}."
    } else if loser.remedy is :transfer_earlier {
      "after the calendar begins. Give an earlier Easter to look further."
    } else {
      "before the calendar ends. Give a later Easter to look further."
    }

    sentence.add(" It can't be transferred, since no day is open {searched}")
  }

  sentence
}

fn evening(day: Day) -> Text? {
  tomorrow = day.evening.tomorrow.title()
  taken = "The evening goes to the eve of {tomorrow}"
  lost = "The eve of {tomorrow} isn't kept"
  match day.evening.reason {
    :tomorrow_has_no_eve => none
    :today_is_higher => "{lost}, since {day.principal.name} ranks higher."
    :tie_goes_to_today => "{lost}, since a tie goes to the day that's ending."
    :tie_goes_to_tomorrow => "{taken}, since a tie goes to the day that's coming."
    :tomorrow_is_higher => "{taken}, which ranks higher."
    :eves_always_win => "{taken}, since an eve is always kept."
  }
}

fn prayer(day: Day) -> Text? {
  match try day.prayer {
    :waits(intention, until) => {
      wait = until.map(date => "until {long_date(date)}") else "beyond the end of the calendar"
      "This isn't an ordinary day, so \"{intention}\" waits {wait}."
    }
    :misses(intention) => "This isn't an ordinary day, so \"{intention}\" misses its turn."
    :list_is_empty if day.principal.rank.is_ordinary => "No intention is on the list today."
    :list_is_empty | :offered(_) => none
  }
}

fn farewell(leaving: Leaving) -> Text {
  ending = if leaving.had_a_turn == false { ", without having had a turn." } else { "." }
  "\"{leaving.intention}\" leaves the list after today{ending}"
}
