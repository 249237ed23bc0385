// A date that comes round each year, written in words, such as "March 25", "39 days after Easter"
// or "4th Sunday before December 25".
import time { Date }

pub const weekday_names: [Str; 7] = [
  "Monday", "Tuesday", "Wednesday", "Thursday", "Friday", "Saturday", "Sunday",
]

pub const sunday = 7

pub type Weekday = Int where 1 <= it <= sunday

// Two Easters can be as little as 50 weeks apart. If a rule could reach past the next one, a year
// would depend on an Easter that may not have been given.
pub type Weeks = Int where 1 <= it < 50
pub type Days = Int where 0 <= it < 50 * 7

const leap_year = 2000

pub data MonthDay { month: time.Month, day: time.Day }
  where day <= time.days_in_month(leap_year, month)

pub MonthDay is Shown, FromText {
  misfit = `must be a month and a day, like "June 28" or "28 June"`

  fn text(self) -> Text { "{time.month_names[@month - 1]} {@day}" }

  fn read(text: Str) -> MonthDay? { parse_fixed(text.words().list()) }
}

pub type Anchor = easter | fixed(MonthDay)

pub table Direction | sign: Int {
  before            | -1
  after             | 1
}

// The claims about dates use `sign` just as the code does, so they'd all hold if it were reversed.
claim Direction.before.sign == -1 and Direction.after.sign == 1

pub data NthWeekday { nth: Weeks, weekday: Weekday, counts_anchor: Bool }

pub type Distance = days(Days) | to_weekday(NthWeekday)

pub data DateRule { distance: Distance = :days(0), direction: Direction = :after, anchor: Anchor }

pub DateRule is Shown, FromText {
  misfit = `must be like "March 25" or "3rd Sunday after Easter", and count under 50 weeks`

  fn text(self) -> Text {
    anchor = match @anchor {
      :easter => "Easter"
      :fixed(date) => date.text()
    }

    match @distance {
      :days(0) if @direction is :after => anchor
      :days(days) => "{days.with_noun("day", "days")} {@direction.name} {anchor}"
      :to_weekday(sought) => {
        weekday = "{ordinal_text(sought.nth)} {weekday_names[sought.weekday - 1]}"
        "{weekday} {if sought.counts_anchor { "on or " } else { "" }}{@direction.name} {anchor}"
      }
    }
  }

  fn read(text: Str) -> DateRule? {
    lower = text.lower_ascii()
    words = lower.words().list()
    for at, word in words {
      direction = Direction.from_name(word) else continue
      return DateRule {
        distance: try parse_distance(words[..at]),
        direction,
        anchor: try parse_anchor(words[at + 1..]),
      }
    }

    DateRule { anchor: try parse_anchor(words) }
  }
}

fn parse_distance(words: [Str]) -> Distance? {
  match words {
    [digits, "day" | "days"] => :days(try Days.of(try digits.parse_digits(10)))
    [name] => parse_weekday("1st", name, counts_anchor: false)
    [ordinal, name] => parse_weekday(ordinal, name, counts_anchor: false)
    [name, "on", "or"] => parse_weekday("1st", name, counts_anchor: true)
    [ordinal, name, "on", "or"] => parse_weekday(ordinal, name, counts_anchor: true)
    else => none
  }
}

fn parse_weekday(ordinal: Str, name: Str, counts_anchor: Bool) -> Distance? {
  digits = ordinal.trim_suffix(ordinal.last_bytes(2))
  nth = try Weeks.of(try digits.parse_digits(10))
  if ordinal != ordinal_text(nth) { return none }
  index = try weekday_names.find_where(known => known.equals_no_case_ascii(name))
  :to_weekday(NthWeekday { nth, weekday: index + 1, counts_anchor })
}

fn parse_anchor(words: [Str]) -> Anchor? {
  if words is ["easter"] { :easter } else { :fixed(try parse_fixed(words)) }
}

fn parse_fixed(words: [Str]) -> MonthDay? {
  [first, second] = words else return none
  parse_month_day(first, second) else parse_month_day(second, first)
}

fn parse_month_day(name: Str, digits: Str) -> MonthDay? {
  month = 1 + try time.month_names.find_where(known => known.equals_no_case_ascii(name))
  date = try Date.of(leap_year, month, try digits.to_int())
  MonthDay { month: date.month, day: date.day }
}

fn ordinal_text(nth: Weeks) -> Text {
  match nth % 10 {
    1 if nth != 11 => "{nth}st"
    2 if nth != 12 => "{nth}nd"
    3 if nth != 13 => "{nth}rd"
    else => "{nth}th"
  }
}

pub spec fn DateRule.falls_on(self, date: Date, easters: [Date]) -> Bool {
  any anchor: Date { @gives(date, anchor, easters) }
}

// The rule gives this date when it's counted from `anchor`: an Easter, or its day in any year.
spec fn DateRule.gives(self, date: Date, anchor: Date, easters: [Date]) -> Bool {
  @is_anchor(anchor, easters)
    and @is_distance(@direction.sign * time.days_between(anchor, date), date.weekday())
}

spec fn DateRule.is_anchor(self, date: Date, easters: [Date]) -> Bool {
  match @anchor {
    :easter => easters.has(date)
    :fixed(fixed) => date.month == fixed.month
      and (date.day == fixed.day
        or (fixed.day == 29 and date.day == 28 and time.days_in_month(date.year, date.month) == 28))
  }
}

spec fn DateRule.is_distance(self, days: Int, weekday: Int) -> Bool {
  match @distance {
    :days(given) => days == given
    :to_weekday(sought) => {
      skipped = 7 * (sought.nth - 1) + if sought.counts_anchor { 0 } else { 1 }
      weekday == sought.weekday and skipped <= days < skipped + 7
    }
  }
}

// Lists the rule's dates in order. The Easters are those of consecutive years.
pub fn DateRule.dates(self, easters: [Date]) -> List<Date> {
  require easters.size > 0
  claim every date in result { @falls_on(date, easters) }

  // None is missed in the years of the Easters.
  claim every date: Date {
    if @falls_on(date, easters) and 0 <= date.year - easters[0].year < easters.size {
      result.has(date)
    }
  }

  anchors = @anchors(easters)
  dates = anchors.filter_map(anchor => anchor.plus_days(@direction.sign * @days_from(anchor)))
  prove every date: Date {
    every anchor: Date {
      if @gives(date, anchor, easters) and 0 <= date.year - easters[0].year < easters.size {
        dates.has(date)
      }
    }
  } by {
    time.epoch_day_round_trip(date)
    prove anchor.plus_days(@direction.sign * @days_from(anchor)) == date
  }

  dates
}

// A fixed rule is also counted from the year before the Easters and the year after, since it may
// cross January 1.
fn DateRule.anchors(self, easters: [Date]) -> List<Date> {
  require easters.size > 0
  claim every date in result { @is_anchor(date, easters) }
  claim every date: Date {
    if @is_anchor(date, easters) and -1 <= date.year - easters[0].year <= easters.size {
      result.has(date)
    }
  }

  match @anchor {
    :easter => copy easters
    :fixed(fixed) => {
      years = List.filled_by(easters.size + 2, i => easters[0].year - 1 + i)
      prove every date: Date {
        if @is_anchor(date, easters) and -1 <= date.year - easters[0].year <= easters.size {
          fixed.in_year(years[date.year - easters[0].year + 1]) == date
        }
      }

      years.filter_map(year => fixed.in_year(year))
    }
  }
}

fn DateRule.days_from(self, anchor: Date) -> Int {
  claim 0 <= result < 50 * 7
  claim every date: Date {
    @is_distance(@direction.sign * time.days_between(anchor, date), date.weekday())
      == (time.days_between(anchor, date) == @direction.sign * result)
  }

  match @distance {
    :days(days) => days
    :to_weekday(sought) => {
      nearest = (@direction.sign * (sought.weekday - anchor.weekday())).floor_mod(7)
      first = if nearest == 0 and not sought.counts_anchor { 7 } else { nearest }
      first + 7 * (sought.nth - 1)
    }
  }
}

// February 28 stands in for a missing February 29, so that its feast doesn't disappear.
fn MonthDay.in_year(self, year: Int) -> Date? {
  Date.of(year, @month, min(@day, time.days_in_month(year, @month)))
}

const leap_day = MonthDay { month: 2, day: 29 }

pub fn DateRule.is_leap_day(self) -> Bool { @anchor == :fixed(leap_day) and @distance is :days(0) }

pub fn stands_in_for_leap_day(date: Date) -> Bool {
  leap_day.in_year(date.year) == date and date.day != leap_day.day
}
