// Compares the library with a slow model of the rules in README.md, on generated traditions. The
// model uses the library's records, but none of its logic.
import time { Date }
import ./calendar { Calendar, Outcome, Prayer }
import ./evening { EveningRule }
import ./observance { Name, Rank, Remedy }
import ./samples { on, rule }
import ./sheet
import ./tradition { Feast, Intentions, Season, Tradition }

type Level = Int where 0 <= it <= 3
type Few = Int where 0 <= it <= 3

data DrawnRank {
  remedy: Remedy,
  reach: Few,
  blocks: Bool,
  allows_mentions: Bool,
  has_eve: Bool,
  is_ordinary: Bool,
}

// Feasts crowd around the new year and around Easter, so that they often collide.
table Crowd | anchor: Str   | dates: Str {
  new_year  | "December 30" | "2025-12-30 2026-12-30 2027-12-30 2028-12-30"
  march     | "March 27"    | "2026-03-27 2027-03-27 2028-03-27"
  easter    | "Easter"      | "2026-04-05 2027-03-28 2028-04-16"
}

data DrawnFeast { crowd: Crowd, days_after: Few, level: Level, remedy: Remedy? }

data World {
  ranks: [DrawnRank; 4],
  feasts: List<DrawnFeast>,
  sundays: Level,
  easter_weekdays: Level,
  evenings: EveningRule,
  extra_intentions: Few,
}

const weekday_level = 4

fn World.tradition(self) -> Tradition {
  ranks = List.filled_by(4, level => {
    drawn = @ranks[level]
    Rank {
      name: "{level}",
      on_collision: drawn.remedy,
      transfer_within_days: [365, 1, 2, 5][drawn.reach],
      blocks_transfers: drawn.blocks,
      allows_mentions: drawn.allows_mentions,
      has_eve: drawn.has_eve,
      is_ordinary: drawn.is_ordinary,
    }
  })

  Tradition {
    easter: Crowd.easter.dates.words().map(on),
    ranks: ranks + [Rank { name: "weekday", on_collision: :omit, is_ordinary: true }],
    evenings: @evenings,
    seasons: [
      Season {
        name: "Pascha",
        begins: rule("Easter"),
        sundays: "0",
        weekdays: "{@easter_weekdays}",
      },
      Season {
        name: "Green",
        begins: rule("3 days after Easter"),
        sundays: "{@sundays}",
        weekdays: "weekday",
      },
    ],
    feasts: List.filled_by(@feasts.size, i => {
      drawn = @feasts[i]
      date = rule("{drawn.days_after} days after {drawn.crowd.anchor}")
      Feast { name: "Feast {i}", date, rank: "{drawn.level}", on_collision: drawn.remedy }
    }),
    intentions: Intentions {
      begin: on("2027-01-01"),
      cycle: List.filled_by(@extra_intentions + 1, i => Name("{i}")),
    },
  }
}

data Entry { name: Text, level: Int, remedy: Remedy, date: Date, kept_on: Date? = none }

fn plus(date: Date, days: Int) -> Date { date.plus_days(days) else panic("it's near 2027") }

fn is_modeled(date: Date) -> Bool { 2026 <= date.year <= 2028 }

// Lists all that falls in the three years, in order of precedence.
fn World.entries(self, ranks: [Rank]) -> List<Entry> {
  easters = Crowd.easter.dates.words().map(on)
  var entries = List<Entry>()
  for i, feast in @feasts {
    for anchor in feast.crowd.dates.words() {
      date = plus(on(anchor), feast.days_after)
      remedy = feast.remedy else ranks[feast.level].on_collision
      if is_modeled(date) {
        entries.push(Entry { name: "Feast {i}", level: feast.level, remedy, date })
      }
    }
  }

  for date in on("2026-01-01").through(on("2028-12-31")) {
    (season, level): (Str, Int) = match time.days_between(easters[date.year - 2026], date) {
      0 => ("Pascha", 0)
      1 | 2 => ("Pascha", @easter_weekdays)
      else => ("Green", if date.weekday() == 7 { @sundays } else { weekday_level })
    }

    day = ["Mon", "Tues", "Wednes", "Thurs", "Fri", "Satur", "Sun"][date.weekday() - 1]
    remedy: Remedy = if ranks[level].on_collision is :omit { :omit } else { :mention }
    entries.push(Entry { name: "{day}day in {season}", level, remedy, date })
  }

  entries.sorted_by(entry => (entry.level, entry.date))
}

// Unlike the library, this starts with every date empty and fills them a rank at a time, so that
// nothing is ever displaced.
fn hand_out_dates(edit entries: List<Entry>, ranks: [Rank]) -> Map<Date, Entry> {
  blocked =
    Set.of(entries.filter(entry => ranks[entry.level].blocks_transfers).map(entry => entry.date))
  var keepers = Map<Date, Entry>()
  for level, rank in ranks {
    for edit entry in entries {
      if entry.level == level and not keepers.has(entry.date) {
        entry.kept_on = entry.date
        keepers[entry.date] = entry
      }
    }

    for edit entry in entries {
      if entry.level != level or entry.kept_on is not none or entry.remedy is :mention | :omit {
        continue
      }

      step = if entry.remedy is :transfer_later { 1 } else { -1 }
      choices = List.filled_by(rank.transfer_within_days, i => plus(entry.date, step * (i + 1)))
      date = choices.first_where(
        choice => is_modeled(choice) and not keepers.has(choice) and not blocked.has(choice)
      ) else continue
      entry.kept_on = date
      keepers[date] = entry
    }
  }

  keepers
}

fn outcome(loser: Entry, allows_mentions: Bool) -> Outcome {
  if loser.kept_on is some(date) { return :transferred(date) }
  if loser.remedy is :omit { return :omitted(:by_its_own_rule) }
  if allows_mentions { :mentioned } else { :omitted(:no_mentions_allowed) }
}

fn expect_the_models_year(world: World) {
  tradition = world.tradition()
  ranks = tradition.ranks
  var entries = world.entries(ranks)
  keepers = hand_out_dates(edit entries, ranks)
  by_date = entries.group_by(entry => entry.date)
  ordinary = on("2027-01-01")
    .through(on("2028-12-31"))
    .filter(date => ranks[keepers[date].level].is_ordinary)

  year = Calendar(tradition).year(2027)
  expect year.map(day => day.date) == on("2027-01-01").through(on("2027-12-31"))
  for day in year {
    keeper = keepers[day.date]
    expect day.principal.name == keeper.name
    expect (day.arrival?.from else day.date) == keeper.date

    losers = by_date[day.date].filter(entry => entry != keeper)
    expect day.yielded.map(other => (other.observance.name, other.outcome))
      == losers.map(loser => (loser.name, outcome(loser, ranks[keeper.level].allows_mentions)))

    printed = sheet.daily(day)
    for loser in losers {
      if loser.name.starts_with("Feast") {
        expect printed.contains("{loser.name} ({loser.level}) gives way to {keeper.name},")
      }
    }

    next = keepers[plus(day.date, 1)]
    wins = next.level < keeper.level
      or world.evenings is :always_tomorrow
      or (next.level == keeper.level and world.evenings is :higher_or_tomorrow)
    expect day.evening.tomorrow.name == next.name
    expect day.evening.reason.is_eve == (ranks[next.level].has_eve and wins)

    turn = ordinary.count(date => date < day.date)
    intention = "{turn % (world.extra_intentions + 1)}"
    prayer: Prayer = if ordinary.has(day.date) {
      :offered(intention)
    } else {
      :waits(intention, ordinary.get(turn))
    }

    expect day.prayer == prayer
  }
}

test "a whole year matches the model" (world: World) {
  set_time_limit(120s)
  expect_the_models_year(world)
}

test "a backlog of transfers from the Easter before reaches into the year" {
  rank = DrawnRank {
    remedy: :transfer_later,
    reach: 0,
    blocks: false,
    allows_mentions: false,
    has_eve: false,
    is_ordinary: false,
  }

  at_new_year = DrawnFeast { crowd: :new_year, days_after: 0, level: 0, remedy: none }
  at_easter = DrawnFeast { ..at_new_year, crowd: :easter, days_after: 3 }
  expect_the_models_year(World {
    ranks: [rank; 4],
    feasts: List.filled(2, at_new_year) + List.filled(229, at_easter),
    sundays: 0,
    easter_weekdays: 0,
    evenings: :higher_or_tomorrow,
    extra_intentions: 0,
  })
}
