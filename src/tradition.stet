// All that the leader of a circle supplies, and the checks on it.
import json { Json }
import time { Date }
import ./date_rule { DateRule, MonthDay, Weekday, sunday, weekday_names }
import ./evening { EveningRule }
import ./feast_date { FeastDate }
import ./intention { Intention }
import ./observance { Name, Observance, Rank, Remedy, name_key }
import ./period { Period, ends_before, find_overlap, is_within }

pub data Tradition {
  easter: List<Date>,  // one for each of several years in a row
  year_begins: DateRule = DateRule { anchor: :fixed(MonthDay { month: 1, day: 1 }) },
  ranks: List<Rank>,  // highest first
  evenings: EveningRule = :higher_or_today,
  seasons: List<Season>,
  feasts: List<Feast> = [],
  intentions: Intentions? = none,
}

pub Tradition is Json

// Real Easters, Western or Eastern, are always this far apart.
pub const fewest_weeks_between_easters = 50
pub const most_weeks_between_easters = 55

// A season lasts until another begins. `sundays` and `weekdays` name the ranks of its days.
pub data Season {
  name: Name,
  begins: DateRule,
  begins_by: MonthDay? = none,  // A beginning that's later than this in its year is skipped.
  sundays: Name,
  weekdays: Name,
}

pub fn Season.may_begin_on(self, date: Date) -> Bool {
  limit = @begins_by else return true
  (date.month, date.day) <= (limit.month, limit.day)
}

// `from` and `until` limit the feast's own dates, and not the days that it's transferred to.
pub data Feast {
  name: Name,
  date: FeastDate,
  rank: Name,
  on_collision: Remedy? = none,  // This overrides that of the feast's rank.
  from: Date? = none,
  until: Date? = none,
}

internal fn Feast.period(self) -> Period { Period { from: @from, until: @until } }

pub spec fn Feast.falls_on(self, date: Date, easters: [Date]) -> Bool {
  is_within(date, @from, @until) and match @date {
    :yearly(rule) => rule.falls_on(date, easters)
    :once(only) => date == only
  }
}

// Lists the feast's own dates. The Easters are those of consecutive years.
pub fn Feast.dates(self, easters: [Date]) -> List<Date> {
  require easters.size > 0
  claim every date: Date {
    if 0 <= date.year - easters[0].year < easters.size {
      result.has(date) == @falls_on(date, easters)
    }
  }

  dates: List<Date> = match @date {
    :yearly(rule) => rule.dates(easters)
    :once(only) => [only]
  }

  dates.filter(date => @period().has(date))
}

pub data Intentions { begin: Date, cycle: List<Intention> }

pub type Problem =
  | too_few_easters
  | easter_is_not_sunday(Date)
  | easters_are_not_yearly(Date, Date)
  | easters_are_misspaced(Date, Date)
  | year_needs_one_easter(Date, Date)
  | no_seasons
  | every_season_may_be_skipped
  | first_season_unknown(first_day: Date)
  | repeated_rank(Text)
  | unknown_rank(user: Text, rank: Text)
  | repeated_feast(Text)
  | ends_before_it_begins(Text)
  | single_feast_has_period(Text)
  | no_intentions
  | repeated_intention(Text)
  | no_ordinary_rank
  | intentions_begin_too_early(first_day: Date)
  | intentions_begin_in_unknown_year(first_day: Date, unknown_season: Date)

pub Problem is Shown {
  fn text(self) -> Text {
    match self {
      :too_few_easters => "give Easter for at least three years: the one that you want, the one before and the one after"
      :easter_is_not_sunday(date) => "Easter is given as {date}, which isn't a Sunday"
      :easters_are_not_yearly(one, next) =>
        "give one Easter for each year, but {one} is followed by {next}"
      :easters_are_misspaced(one, next) => "each Easter has to be {fewest_weeks_between_easters} to {most_weeks_between_easters} weeks after the one before, but {one} is followed by {next}"
      :year_needs_one_easter(one, next) =>
        "the year has to begin exactly once between the Easters of {one} and {next}"
      :no_seasons => "give at least one season"
      :every_season_may_be_skipped =>
        "every season has begins_by, so there might be none running: leave it out of at least one"
      :first_season_unknown(first_day) => "the season of {first_day} depends on the Easter before the first that's given: give that one too"
      :repeated_rank(name) => "the rank \"{name}\" is listed twice"
      :unknown_rank(user, rank) => "\"{user}\" has the rank \"{rank}\", which isn't listed"
      :repeated_feast(name) => "the feast \"{name}\" is listed twice"
      :ends_before_it_begins(name) => "\"{name}\" ends before it begins"
      :single_feast_has_period(name) =>
        "the feast \"{name}\" has a full date, so it can't have from or until"
      :no_intentions => "the cycle of intentions is empty"
      :repeated_intention(name) => "the intention \"{name}\" is listed twice"
      :no_ordinary_rank => "no rank has is_ordinary, so no day could take an intention"
      :intentions_begin_too_early(first_day) => "the intentions begin before the calendar does, on {first_day}: give earlier Easters, so that their turns can be counted"
      :intentions_begin_in_unknown_year(first_day, unknown_season) => "the intentions begin before the calendar does, on {first_day}, since {Problem.first_season_unknown(unknown_season)}"
    }
  }
}

// An unknown field is refused, since a misspelled rule would otherwise be ignored.
pub fn Tradition.from_json(text: [u8]) -> Tradition fails json.Error {
  json.decode_strict<Tradition>(text)
}

// Rank names are checked as they're looked up, by `feast_observance` and `season_observance`.
pub fn Tradition.check(self) fails Problem {
  claim if succeeds {
    could_be_easters(@easter.sorted())
      and are_listed_once(@feasts)
      and no_full_date_repeats(@feasts, @easter.sorted())
  }

  claim if succeeds and @intentions is some(intentions) {
    intentions.cycle.size > 0 and has_separate_periods(intentions.cycle)
  }

  easters = @easter.sorted()
  check_easters(easters)
  if @seasons.is_empty() { fail Problem.no_seasons }
  if @seasons.all(season => season.begins_by is not none) {
    fail Problem.every_season_may_be_skipped
  }

  if first_repeat(@ranks.map(rank => rank.name)) is some(name) { fail Problem.repeated_rank(name) }
  for feast in @feasts { feast.check_period() }
  repeated = first_repeated_feast(@feasts) else first_repeated_by_full_date(@feasts, easters)
  if repeated is some(name) { fail Problem.repeated_feast(name) }
  if @intentions is some(intentions) { check_cycle(intentions.cycle, @ranks) }
}

fn check_cycle(cycle: [Intention], ranks: [Rank]) {
  claim if succeeds { cycle.size > 0 and has_separate_periods(cycle) }

  if cycle.is_empty() { fail Problem.no_intentions }
  if not ranks.any(rank => rank.is_ordinary) { fail Problem.no_ordinary_rank }
  for intention in cycle {
    if intention.period().ends_before_it_begins() {
      fail Problem.ends_before_it_begins(intention.name)
    }
  }

  // A name that was on the list twice would have a second turn before the others had their first.
  periods = cycle.map(intention => (intention.key(), intention.period()))
  if find_overlap(periods) is some(entry) { fail Problem.repeated_intention(cycle[entry].name) }
}

fn Feast.check_period(self) {
  if @period().ends_before_it_begins() { fail Problem.ends_before_it_begins(@name) }
  if @date is :once(_) and (@from is not none or @until is not none) {
    fail Problem.single_feast_has_period(@name)
  }
}

pub spec fn are_yearly(easters: [Date]) -> Bool {
  easters.size >= 3 and every i, easter in easters { easter.year == easters[0].year + i }
}

// They're Sundays of years in a row, and each is 50 to 55 weeks after the one before.
pub spec fn could_be_easters(easters: [Date]) -> Bool {
  are_yearly(easters)
    and (every easter in easters { easter.weekday() == sunday })
    and every i in 1..easters.size { 350 <= time.days_between(easters[i - 1], easters[i]) <= 385 }
}

fn check_easters(easters: [Date]) {
  claim succeeds == could_be_easters(easters)

  if easters.size < 3 { fail Problem.too_few_easters }
  for i, easter in easters {
    if easter.weekday() != sunday { fail Problem.easter_is_not_sunday(easter) }
    if i > 0 and easter.year != easters[i - 1].year + 1 {
      fail Problem.easters_are_not_yearly(easters[i - 1], easter)
    }
  }

  // This comes last, since the mistakes above can also make a gap wrong, and say more.
  for i in 1..easters.size {
    weeks = time.days_between(easters[i - 1], easters[i]) / 7
    if not (fewest_weeks_between_easters <= weeks <= most_weeks_between_easters) {
      fail Problem.easters_are_misspaced(easters[i - 1], easters[i])
    }
  }
}

// No two are one name, however they're spelled.
pub spec fn are_distinct(names: [Name]) -> Bool {
  every later in 0..names.size {
    every earlier in 0..later { name_key(names[earlier]) != name_key(names[later]) }
  }
}

fn first_repeat(names: [Name]) -> Text? {
  claim if result is none { are_distinct(names) }

  var seen = Set<Text>()
  for name in names {
    if not seen.add(name_key(name)) { return name }
  }

  none
}

// No period ends before it begins, and of two with the same name, one ends before the other begins.
pub spec fn has_separate_periods(cycle: [Intention]) -> Bool {
  every i, one in cycle {
    not ends_before(one.period(), one.period()) and every j, other in cycle {
      if i != j and one.key() == other.key() {
        ends_before(one.period(), other.period()) or ends_before(other.period(), one.period())
      }
    }
  }
}

// No two with the same name and the same date exist on the same day.
pub spec fn are_listed_once(feasts: [Feast]) -> Bool {
  every later in 0..feasts.size {
    every earlier in 0..later {
      name_key(feasts[earlier].name) != name_key(feasts[later].name)
        or feasts[earlier].date != feasts[later].date
        or never_coexist(feasts[earlier], feasts[later])
    }
  }
}

spec fn never_coexist(one: Feast, other: Feast) -> Bool {
  every date: Date {
    not (is_within(date, one.from, one.until) and is_within(date, other.from, other.until))
  }
}

fn first_repeated_feast(feasts: [Feast]) -> Text? {
  claim if result is none { are_listed_once(feasts) }

  periods = feasts.map(feast => ((name_key(feast.name), feast.date), feast.period()))
  feasts[try find_overlap(periods)].name
}

// In the years of the Easters, no feast has a full date on which a yearly one of its name falls.
pub spec fn no_full_date_repeats(feasts: [Feast], easters: [Date]) -> Bool {
  opaque
  every single in feasts {
    every yearly in feasts { not repeats(single, yearly, easters) }
  }
}

spec fn repeats(single: Feast, yearly: Feast, easters: [Date]) -> Bool {
  single.date is :once(date)
    and (any easter in easters { easter.year == date.year })
    and yearly.date is :yearly(_)
    and name_key(yearly.name) == name_key(single.name)
    and yearly.falls_on(date, easters)
}

fn first_repeated_by_full_date(feasts: [Feast], easters: [Date]) -> Text? {
  proved require are_yearly(easters)
  claim if result is none { no_full_date_repeats(feasts, easters) }

  // The position of each feast with a full date, by its name and then its date.
  var singles = Map<Text, Map<Date, Size>>()
  for at, feast in feasts {
    invariant every done in feasts[..at] {
      if done.date is :once(date) and 0 <= date.year - easters[0].year < easters.size {
        singles.get(name_key(done.name)) is some(dates) and dates.has(date)
      }
    }

    if feast.date is :once(date) and 0 <= date.year - easters[0].year < easters.size {
      singles.get_or_insert(name_key(feast.name), Map())[date] = at
    }
  }

  var repeated = List<Size>()
  for at, feast in feasts {
    invariant if repeated.is_empty() {
      every done in feasts[..at] {
        every single in feasts { not repeats(single, done, easters) }
      }
    }

    if feast.date is :yearly(_) and singles.get(name_key(feast.name)) is some(namesakes) {
      repeated += feast.dates(easters).filter_map(date => namesakes.get(date))
    }
  }

  feasts[try repeated.min()].name
}

// It has the feast's name, the rank that the feast names, and the feast's own rule if it has one.
pub spec fn Tradition.is_observance_of(self, observance: Observance, feast: Feast) -> Bool {
  observance.name == feast.name
    and not observance.is_seasonal
    and @ranks.get(observance.level) == observance.rank
    and @level_of(feast.rank) == observance.level
    and observance.remedy == (feast.on_collision else observance.rank.on_collision)
}

pub fn Tradition.feast_observance(self, feast: Feast) -> Observance fails Problem {
  claim if succeeds { @is_observance_of(result, feast) }

  level = @level_of(feast.rank) else fail Problem.unknown_rank(feast.name, feast.rank)
  rank = @ranks[level]
  Observance { name: feast.name, rank, level, remedy: feast.on_collision else rank.on_collision }
}

// A Sunday or a weekday can't be kept on another day, so it's mentioned where a feast of its rank
// would be transferred.
pub fn Tradition.season_observance(self, season: Season, weekday: Weekday) -> Observance
    fails Problem {
  claim if succeeds { result.is_seasonal and not result.remedy.is_transfer() }

  rank_name = if weekday == sunday { season.sundays } else { season.weekdays }
  level = @level_of(rank_name) else fail Problem.unknown_rank(season.name, rank_name)
  rank = @ranks[level]
  remedy = if rank.on_collision.is_transfer() { Remedy.mention } else { rank.on_collision }
  name = "{weekday_names[weekday - 1]} in {season.name}"
  Observance { name, rank, level, remedy, is_seasonal: true }
}

fn Tradition.level_of(self, rank_name: Str) -> Size? {
  claim if result is some(level) {
    level < @ranks.size and name_key(@ranks[level].name) == name_key(rank_name)
  }

  key = name_key(rank_name)
  @ranks.find_where(rank => name_key(rank.name) == key)
}
