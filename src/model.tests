// Compares the library with a slow model of the rules in README.md, on generated traditions. The
// model uses the library's records, but none of its logic.
import time { Date }
import ./calendar { Calendar }
import ./date_rule { DateRule, Direction, MonthDay, NthWeekday, Weekday }
import ./day { Day, Leaving, ListChanges, Outcome, Prayer }
import ./evening { EveningReason, EveningRule }
import ./intention { Intention }
import ./observance { Rank, Remedy }
import ./samples { Church, Few, SampleYear, counted_date, plus, rule }
import ./sheet
import ./span { Span }
import ./tradition { Feast, Intentions, Season, Tradition }

type Level = Int where 0 <= it <= 3

data DrawnRank {
  remedy: Remedy,
  reach: Few,
  blocks: Bool,
  allows_mentions: Bool,
  has_eve: Bool,
  is_ordinary: Bool,
}

// Feasts crowd around a few dates, so that they often collide.
table Crowd | anchor: Str {
  new_year  | "December 30"
  leap_day  | "February 29"
  march     | "March 27"
  easter    | "Easter"
}

type Step = days(Few) | weekday(Weekday, is_second: Bool, counts_anchor: Bool)

data DrawnDate { crowd: Crowd, direction: Direction, step: Step }

fn DrawnDate.rule(self) -> DateRule {
  DateRule {
    anchor: rule(@crowd.anchor).anchor,
    direction: @direction,
    distance: match @step {
      :days(days) => :days(days)
      :weekday(weekday, is_second, counts_anchor) =>
        :to_weekday(NthWeekday { nth: if is_second { 2 } else { 1 }, weekday, counts_anchor })
    },
  }
}

// A full date among the crowds, in one of the years of the Easters or the next.
data DrawnDay { date: DrawnDate, years_later: Few }

type Lifetime = always | between(DrawnDay?, DrawnDay?) | once(years_later: Few)

data DrawnFeast { date: DrawnDate, level: Level, remedy: Remedy?, lifetime: Lifetime = :always }

// `years_before` is 1 if a church year begins in the civil year before its Easter.
table YearStart | written: Str                    | years_before: Int {
  civil         | "January 1"                     | 0
  advent        | "4th Sunday before December 25" | 1
  indiction     | "September 1"                   | 1
  leap_day      | "February 29"                   | 0
  easter        | "Easter"                        | 0
  easter_monday | "Monday after Easter"           | 1
}

type Delay = Int where 0 <= it <= 400
type AprilDay = Int where 1 <= it <= 30
type Nearby = Int where -2 <= it <= 9

// An intention joins or leaves soon after they all begin, or among the feasts.
type DrawnChange = near_begin(Nearby) | near_feasts(DrawnDay)

data World {
  church: Church,
  first_year: SampleYear,
  has_two_years: Bool,
  year_start: YearStart,
  ranks: [DrawnRank; 4],
  feasts: List<DrawnFeast>,
  sundays: Level,
  easter_weekdays: Level,
  winter_begins: Step,  // counted back from December 30
  green_begins_by: AprilDay?,
  are_weekdays_ordinary: Bool,
  evenings: EveningRule,
  intentions_delay: Delay,  // the days from the start of the first church year
  cycle: List<(DrawnChange?, DrawnChange?)>,
  has_dated_intentions: Bool,
  people: [Few; 8] = [0; 8],  // whom the entries name, in rotation, where their periods allow it
}

fn World.last_year(self) -> Int {
  @first_year + if @has_two_years { 3 } else { 2 }
}

fn World.is_modeled(self, date: Date) -> Bool { @first_year <= date.year <= @last_year() }

fn World.first_day(self, year: Int) -> Date {
  counted_date(rule(@year_start.written), @church, year - @year_start.years_before)
}

// The model knows the Easters on either side of those that the library is given.
fn World.dates(self, written: DateRule) -> List<Date> {
  List.filled_by(@last_year() - @first_year + 3, i => {
    counted_date(written, @church, @first_year - 1 + i)
  })
}

fn World.full_date(self, drawn: DrawnDay) -> Date {
  counted_date(drawn.date.rule(), @church, @first_year + drawn.years_later)
}

fn earlier_first(one: Date?, other: Date?) -> (Date?, Date?) {
  if one is some(a) and other is some(b) and b < a { (other, one) } else { (one, other) }
}

fn is_outside(date: Date, from: Date?, until: Date?) -> Bool {
  (from is some(first) and date < first) or (until is some(last) and date > last)
}

fn World.feast(self, name: Str, drawn: DrawnFeast) -> Feast {
  yearly = Feast {
    name,
    date: :yearly(drawn.date.rule()),
    rank: "{drawn.level}",
    on_collision: drawn.remedy,
  }

  match drawn.lifetime {
    :always => yearly
    :between(one, other) => {
      (from, until) =
        earlier_first(one.map(day => @full_date(day)), other.map(day => @full_date(day)))
      Feast { ..yearly, from, until }
    }
    :once(years_later) => Feast {
      ..yearly,
      date: :once(@full_date(DrawnDay { date: drawn.date, years_later })),
    }
  }
}

fn World.intentions_begin(self) -> Date { plus(@first_day(@first_year + 1), @intentions_delay) }

fn World.date_of_change(self, change: DrawnChange?) -> Date? {
  match try change {
    :near_begin(days) => plus(@intentions_begin(), days)
    :near_feasts(day) => @full_date(day)
  }
}

fn person(intention: Intention) -> Text { intention.name.trim().lower_ascii() }

fn is_over_before(one: Intention, other: Intention) -> Bool {
  one.until is some(last) and other.from is some(first) and last < first
}

fn World.intentions(self) -> List<Intention> {
  var cycle = List<Intention>()
  for entry, changes in @cycle {
    (one, other) = if @has_dated_intentions { changes } else { (none, none) }
    (from, until) = earlier_first(@date_of_change(one), @date_of_change(other))
    name = "{["Person", " PERSON"][entry % 2]} {@people[entry % 8]}"
    intention = Intention { name, from, until }
    is_free = cycle.all(listed => {
      person(listed) != person(intention)
        or is_over_before(listed, intention)
        or is_over_before(intention, listed)
    })

    cycle.push(
      if is_free { intention } else { Intention { ..intention, name: "Intention {entry}" } }
    )
  }

  cycle
}

const weekday_level = 4

fn World.tradition(self) -> Tradition {
  ranks = List.filled_by(4, level => {
    drawn = @ranks[level]
    Rank {
      name: "{level}",
      on_collision: drawn.remedy,
      transfer_within_days: [365, 1, 2, 5][drawn.reach],
      blocks_transfers: drawn.blocks,
      allows_mentions: drawn.allows_mentions,
      has_eve: drawn.has_eve,
      is_ordinary: drawn.is_ordinary,
    }
  })

  weekday = Rank {
    name: "{weekday_level}",
    on_collision: :omit,
    is_ordinary: @are_weekdays_ordinary,
  }

  var intentions: Intentions? = none
  if @cycle.size > 0 and (weekday.is_ordinary or ranks.any(rank => rank.is_ordinary)) {
    intentions = Intentions { begin: @intentions_begin(), cycle: @intentions() }
  }

  green = Season {
    name: "Green",
    begins: rule("3 days after Easter"),
    sundays: "{@sundays}",
    weekdays: weekday.name,
  }

  winter_begins = DrawnDate { crowd: :new_year, direction: :before, step: @winter_begins }
  Tradition {
    // These are given latest first, since their order shouldn't matter.
    easter: List.filled_by(@last_year() - @first_year + 1, i => @church.easter(@last_year() - i)),
    year_begins: rule(@year_start.written),
    ranks: ranks + [weekday],
    evenings: @evenings,
    seasons: [
      Season { ..green, name: "Winter", begins: winter_begins.rule() },
      Season {
        name: "Pascha",
        begins: rule("Easter"),
        sundays: "0",
        weekdays: "{@easter_weekdays}",
      },
      Season { ..green, begins_by: @green_begins_by.map(day => MonthDay { month: 4, day }) },
    ],
    feasts: List.filled_by(@feasts.size, i => @feast("Feast {i}", @feasts[i])),
    intentions,
  }
}

data Occurrence {
  name: Text,
  level: Int,
  remedy: Remedy,
  date: Date,
  season: Text? = none,  // This is none for a feast.
  kept_on: Date? = none,
}

fn level_named(name: Str) -> Int { name.to_int() else panic("a rank is named by its level") }

// Lists all that falls in the years of the given Easters, in order of precedence.
fn World.occurrences(self, tradition: Tradition) -> List<Occurrence> {
  var occurrences = List<Occurrence>()
  for feast in tradition.feasts {
    level = level_named(feast.rank)
    remedy = feast.on_collision else tradition.ranks[level].on_collision
    dates: List<Date> = match feast.date {
      :yearly(written) => @dates(written)
      :once(date) => [date]
    }

    for date in dates {
      if is_outside(date, feast.from, feast.until) { continue }
      occurrences.push(Occurrence { name: feast.name, level, remedy, date })
    }
  }

  var beginnings = Map<Date, Season>()
  for season in tradition.seasons {
    for date in @dates(season.begins) {
      is_late = season.begins_by is some(limit)
        and date > Date { year: date.year, month: limit.month, day: limit.day }
      if not is_late { beginnings[date] = season }
    }
  }

  var season = tradition.seasons[0]
  last = Date { year: @last_year(), month: 12, day: 31 }
  for date in Date { year: @first_year - 1, month: 12, day: 1 }.through(last) {
    if beginnings.get(date) is some(next) { season = next }
    level = level_named(if date.weekday() == 7 { season.sundays } else { season.weekdays })
    remedy: Remedy = if tradition.ranks[level].on_collision is :omit { :omit } else { :mention }
    name = "{weekday_name(date)} in {season.name}"
    occurrences.push(Occurrence { name, level, remedy, date, season: season.name })
  }

  occurrences
    .filter(occurrence => @is_modeled(occurrence.date))
    .sorted_by(occurrence => (occurrence.level, occurrence.date))
}

fn weekday_name(date: Date) -> Text {
  ["Mon", "Tues", "Wednes", "Thurs", "Fri", "Satur", "Sun"][date.weekday() - 1] + "day"
}

// Unlike the library, this starts with every date empty and fills them a rank at a time, so that
// nothing is ever displaced.
fn World.hand_out_dates(
  self,
  edit occurrences: List<Occurrence>,
  ranks: [Rank],
) -> Map<Date, Occurrence> {
  blocked = Set.of(
    occurrences
      .filter(occurrence => ranks[occurrence.level].blocks_transfers)
      .map(occurrence => occurrence.date)
  )
  var keepers = Map<Date, Occurrence>()
  for level, rank in ranks {
    for edit occurrence in occurrences {
      if occurrence.level == level and not keepers.has(occurrence.date) {
        occurrence.kept_on = occurrence.date
        keepers[occurrence.date] = occurrence
      }
    }

    for edit occurrence in occurrences {
      if occurrence.level != level
          or occurrence.kept_on is not none
          or occurrence.remedy is :mention | :omit {
        continue
      }

      step = if occurrence.remedy is :transfer_later { 1 } else { -1 }
      choices =
        List.filled_by(rank.transfer_within_days, i => plus(occurrence.date, step * (i + 1)))
      date = choices.first_where(
        choice => @is_modeled(choice) and not keepers.has(choice) and not blocked.has(choice)
      ) else continue
      occurrence.kept_on = date
      keepers[date] = occurrence
    }
  }

  keepers
}

data Offer { date: Date, intention: Intention }

// All that the model has decided.
data Model {
  tradition: Tradition,
  fallen: Map<Date, List<Occurrence>>,
  keepers: Map<Date, Occurrence>,
  offers: List<Offer>,
}

fn World.model(self) -> Model {
  tradition = @tradition()
  var occurrences = @occurrences(tradition)
  keepers = @hand_out_dates(edit occurrences, tradition.ranks)
  prayer_days = keepers.keys().sorted().filter(date => {
    tradition.intentions is some(intentions)
      and date >= intentions.begin
      and tradition.ranks[keepers[date].level].is_ordinary
  })

  var model = Model {
    tradition,
    fallen: occurrences.group_by(occurrence => occurrence.date),
    keepers,
    offers: [],
  }

  for date in prayer_days {
    if model.due(date) is some(intention) { model.offers.push(Offer { date, intention }) }
  }

  model
}

fn Model.season(self, date: Date) -> Text {
  @fallen[date].filter_map(occurrence => occurrence.season)[0]
}

fn Model.losers(self, date: Date) -> List<Occurrence> {
  @fallen[date].filter(occurrence => occurrence != @keepers[date])
}

fn Model.outcome(self, loser: Occurrence) -> Outcome {
  if loser.kept_on is some(date) { return :transferred(date) }
  if loser.remedy is :omit { return :omitted(:by_its_own_rule) }
  rank = @tradition.ranks[@keepers[loser.date].level]
  if rank.allows_mentions { :mentioned } else { :omitted(:no_mentions_allowed) }
}

// It got no day, and its limit reaches outside the Easters that the library is given.
fn Model.needs_more_easters(self, loser: Occurrence) -> Bool {
  limit = @tradition.ranks[loser.level].transfer_within_days
  loser.kept_on is none and match loser.remedy {
    :transfer_later => @tradition.easter.all(easter => easter < plus(loser.date, limit))
    :transfer_earlier => @tradition.easter.all(easter => easter > plus(loser.date, -limit))
    :mention | :omit => false
  }
}

fn Model.leap_day_feasts(self, date: Date) -> List<Text> {
  if date.month != 2 or date.day != 28 or plus(date, 1).month == 2 { return [] }
  @tradition.feasts
    .filter(feast => {
      feast.date is :yearly(written)
        and written.anchor == rule("February 29").anchor
        and written.distance == :days(0)
        and not is_outside(date, feast.from, feast.until)
    })
    .map(feast => feast.name)
}

fn Model.evening(self, date: Date) -> EveningReason {
  today = @keepers[date].level
  tomorrow = @keepers[plus(date, 1)].level
  if not @tradition.ranks[tomorrow].has_eve { return :tomorrow_has_no_eve }
  match (@tradition.evenings, (today - tomorrow).sign()) {
    (_, 1) => :tomorrow_is_higher
    (:always_tomorrow, _) => :eves_always_win
    (:higher_or_today, 0) => :tie_goes_to_today
    (:higher_or_tomorrow, 0) => :tie_goes_to_tomorrow
    else => :today_is_higher
  }
}

fn Model.due(self, date: Date) -> Intention? {
  cycle = (try @tradition.intentions).cycle
  earliest = cycle.filter(intention => {
    not cycle.any(other => is_over_before(other, intention) and person(other) == person(intention))
  })

  var queue = earliest.map(person)
  if @offers.last_where(offer => offer.date < date) is some(last) {
    while queue[queue.size - 1] != person(last.intention) { queue.push(queue.remove(0)) }
  }

  listed = cycle.filter(intention => not is_outside(date, intention.from, intention.until))
  for name in queue {
    if listed.first_where(intention => person(intention) == name) is some(intention) {
      return intention
    }
  }

  none
}

fn Model.prayer(self, date: Date) -> Prayer? {
  if date < (try @tradition.intentions).begin { return none }
  due = @due(date) else return :list_is_empty
  next = @offers.first_where(offer => offer.date >= date and offer.intention == due)?.date
  if @tradition.ranks[@keepers[date].level].is_ordinary { return :offered(due.name) }
  leaves = due.until is some(last) and @keepers.has(last)
  if next is none and leaves { :misses(due.name) } else { :waits(due.name, next) }
}

fn Model.had_a_turn(self, intention: Intention, begin: Date) -> Bool? {
  if @offers.any(offer => offer.intention == intention) { return true }
  if (try intention.from) < begin { none } else { false }
}

fn Model.list_changes(self, date: Date) -> ListChanges {
  intentions = @tradition.intentions else return ListChanges {}
  if date < intentions.begin { return ListChanges {} }
  ListChanges {
    joining: intentions.cycle
      .filter(intention => intention.from == date)
      .map(intention => intention.name),
    leaving: intentions.cycle
      .filter(intention => intention.until == date)
      .map(intention => Leaving {
        intention: intention.name,
        had_a_turn: @had_a_turn(intention, intentions.begin),
      }),
  }
}

fn Model.expect_day(self, day: Day) {
  date = day.date
  keeper = @keepers[date]
  expect day.season == @season(date)
  expect day.principal.name == keeper.name and day.principal.rank == @tradition.ranks[keeper.level]
  expect day.arrival.map(arrival => (arrival.from, arrival.gave_way_to.name))
    == if keeper.date == date { none } else { some((keeper.date, @keepers[keeper.date].name)) }
  expect day.yielded.map(other => (other.observance.name, other.outcome, other.needs_more_easters))
    == @losers(date).map(loser => (loser.name, @outcome(loser), @needs_more_easters(loser)))
  expect day.leap_day_feasts == @leap_day_feasts(date)
  expect day.evening.tomorrow.name == @keepers[plus(date, 1)].name
  expect day.evening.reason == @evening(date)
  expect day.evening.reason.is_eve
    == (@evening(date) is :tomorrow_is_higher | :tie_goes_to_tomorrow | :eves_always_win)
  expect day.prayer == @prayer(date)
  expect day.list_changes == @list_changes(date)
}

fn long_date(date: Date) -> Text {
  "{weekday_name(date)} {date.day} {time.month_names[date.month - 1]} {date.year}"
}

fn Occurrence.title(self) -> Text { "{@name} ({@level})" }

fn Model.collision(self, loser: Occurrence) -> Text {
  keeper = @keepers[loser.date]
  why = match (loser.level - keeper.level, loser.season) {
    (0, some(_)) => "a feast of the same rank"
    (0, none) => "which has the same rank but is listed first"
    else => "which ranks higher"
  }

  limit = @tradition.ranks[loser.level].transfer_within_days
  days = if limit == 1 { "1 day" } else { "{limit} days" }
  no_room = match loser.remedy {
    :transfer_later if @needs_more_easters(loser) => " It can't be transferred, since no day is "
      + "open before the calendar ends. Give a later Easter to look further."
    :transfer_earlier if @needs_more_easters(loser) => " It can't be transferred, since no day is "
      + "open after the calendar begins. Give an earlier Easter to look further."
    :transfer_later => " It can't be transferred, since no day is open in the next {days}."
    :transfer_earlier => " It can't be transferred, since no day is open in the previous {days}."
    :mention | :omit => ""
  }

  "{loser.title()} gives way to {keeper.name}, {why}, and is " + match @outcome(loser) {
    :transferred(to) if to > loser.date => "transferred to the next open day, {long_date(to)}."
    :transferred(to) => "transferred to the previous open day, {long_date(to)}."
    :mentioned => "mentioned.{no_room}"
    :omitted(:by_its_own_rule) => "omitted, as its rule says."
    :omitted(:no_mentions_allowed) => "omitted, since the day allows no mentions.{no_room}"
  }
}

fn Model.reasons(self, date: Date) -> List<Text> {
  keeper = @keepers[date]
  var reasons =
    @leap_day_feasts(date).map(name => "{name} falls here, since {date.year} has no February 29.")
  if keeper.date != date {
    winner = @keepers[keeper.date].title()
    reasons.push(
      "{keeper.name} is transferred from {long_date(keeper.date)}, where it gave way to {winner}."
    )
  }

  for loser in @losers(date) {
    if loser.season is none or date.weekday() == 7 or loser.remedy is not :omit {
      reasons.push(@collision(loser))
    }
  }

  eve = "eve of {@keepers[plus(date, 1)].title()}"
  match @evening(date) {
    :tomorrow_has_no_eve => {}
    :today_is_higher => reasons.push("The {eve} isn't kept, since {keeper.name} ranks higher.")
    :tie_goes_to_today =>
      reasons.push("The {eve} isn't kept, since a tie goes to the day that's ending.")
    :tie_goes_to_tomorrow =>
      reasons.push("The evening goes to the {eve}, since a tie goes to the day that's coming.")
    :tomorrow_is_higher => reasons.push("The evening goes to the {eve}, which ranks higher.")
    :eves_always_win => reasons.push("The evening goes to the {eve}, since an eve is always kept.")
  }

  if @prayer(date) is some(:waits(intention, until)) {
    wait = until.map(next => "until {long_date(next)}") else "beyond the end of the calendar"
    reasons.push("This isn't an ordinary day, so \"{intention}\" waits {wait}.")
  }

  if @prayer(date) is some(:misses(intention)) {
    reasons.push("This isn't an ordinary day, so \"{intention}\" misses its turn.")
  }

  if @prayer(date) is some(:list_is_empty) and @tradition.ranks[keeper.level].is_ordinary {
    reasons.push("No intention is on the list today.")
  }

  changes = @list_changes(date)
  for name in changes.joining { reasons.push("\"{name}\" joins the list today.") }
  for leaving in changes.leaving {
    opening = "\"{leaving.intention}\" leaves the list after today"
    reasons.push(
      if leaving.had_a_turn != false {
        "{opening}."
      } else {
        "{opening}, without having had a turn."
      }
    )
  }

  reasons
}

fn Model.expect_printed(self, day: Day) {
  date = day.date
  keeper = @keepers[date]
  var lines: List<Text> = [
    long_date(date),
    "  Season:    {@season(date)}",
    "  Day:       {keeper.title()}",
  ]
  var summary = "{date}  {keeper.name}"
  if keeper.date != date { summary.add(" (from {keeper.date})") }
  for loser in @losers(date) {
    if @outcome(loser) is :mentioned { lines.push("  Mentioned: {loser.name}") }
  }

  lines.push(match @evening(date) {
    :tomorrow_has_no_eve | :today_is_higher | :tie_goes_to_today => "  Evening:   {keeper.name}"
    else => "  Evening:   Eve of {@keepers[plus(date, 1)].name}"
  })

  if @prayer(date) is some(:offered(intention)) {
    lines.push("  Intention: {intention}")
    summary.add(" | {intention}")
  }

  reasons = @reasons(date).map(reason => "  - {reason}")
  expect sheet.daily(day) == (lines + reasons).join("\n") + "\n"
  expect sheet.summary(day) == summary + "\n"
  expect sheet.moves(day)
    == if reasons.is_empty() { "" } else { "{lines[0]}\n{reasons.join("\n")}\n" }
}

fn expect_the_models_years(world: World) {
  model = world.model()
  calendar = Calendar(model.tradition)
  expect calendar.covered == Span {
    first: world.first_day(world.first_year + 1),
    last: plus(world.first_day(world.last_year()), -1),
  }

  for year in world.first_year + 1..world.last_year() {
    days = calendar.year(year)
    expect days.map(day => day.date)
      == world.first_day(year).through(plus(world.first_day(year + 1), -1))
    for day in days {
      model.expect_day(day)
      model.expect_printed(day)
    }
  }
}

test "a whole year matches the model" (world: World) {
  set_time_limit(120s)
  expect_the_models_years(world)
}

// Few of the worlds above have a list that changes while its intentions are being offered.
test "a list that changes from day to day matches the model" (
  drawn: World,
  cycle: [(Nearby, Nearby); 4],
) {
  set_time_limit(120s)
  expect_the_models_fortnight(drawn, cycle, undated: each(0, 1))
}

test "so does one that people leave and soon come back to" (
  drawn: World,
  cycle: [(Nearby, Few); 8],
) {
  set_time_limit(120s)
  periods: List<(Nearby, Nearby)> = cycle.map(((from, days)) => (from, Nearby(min(from + days, 9))))
  var people = drawn.people
  for edit number in people { number /= 2 }  // With just two, they come back often.
  expect_the_models_fortnight(World { ..drawn, people }, periods, undated: 2)
}

fn expect_the_models_fortnight(drawn: World, cycle: [(Nearby, Nearby)], undated: Few) {
  var world = World {
    ..drawn,
    has_two_years: false,
    are_weekdays_ordinary: true,
    intentions_delay: 2 + drawn.intentions_delay % 300,
    cycle: cycle.map(((one, other)) => {
      (some(DrawnChange.near_begin(one)), some(DrawnChange.near_begin(other)))
    }),
    has_dated_intentions: true,
  }

  world.ranks[world.sundays].is_ordinary = false
  for i in 0..undated { world.cycle.insert(2 + 4 * i, (none, none)) }

  model = world.model()
  begin = world.intentions_begin()
  for day in Calendar(model.tradition)
      .days(Span { first: plus(begin, -2), last: plus(begin, 12) }) {
    model.expect_day(day)
    model.expect_printed(day)
  }
}

test "a backlog of transfers from the Easter before reaches into the year" {
  rank = DrawnRank {
    remedy: :transfer_later,
    reach: 0,
    blocks: false,
    allows_mentions: false,
    has_eve: false,
    is_ordinary: false,
  }

  new_year = DrawnDate { crowd: :new_year, direction: :after, step: :days(0) }
  at_new_year = DrawnFeast { date: new_year, level: 0, remedy: none }
  at_easter = DrawnFeast {
    ..at_new_year,
    date: DrawnDate { ..new_year, crowd: :easter, step: :days(3) },
  }

  expect_the_models_years(World {
    church: :western,
    first_year: 2026,
    has_two_years: false,
    year_start: :civil,
    ranks: [rank; 4],
    feasts: List.filled(2, at_new_year) + List.filled(229, at_easter),
    sundays: 0,
    easter_weekdays: 0,
    winter_begins: :days(0),
    green_begins_by: none,
    are_weekdays_ordinary: true,
    evenings: :higher_or_tomorrow,
    intentions_delay: 0,
    cycle: [(none, none)],
    has_dated_intentions: false,
  })
}
