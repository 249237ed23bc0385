// These tests run the real main on a simulated machine.
import server/scenarios { CommandResult, run_command }
import ./explain
import ./samples { on, plus, small_tradition, undated }
import ./tradition { Intentions }

// Runs the command where the only file is t.json, which holds this text.
fn run_on(file: Str, arguments: Str) -> CommandResult {
  var ran = CommandResult {}
  scenarios.run(main, autostart: false, files: [("t.json", file)], () => {
    ran = run_command(arguments)
  })

  ran
}

fn expect_refusal(ran: CommandResult, message: Str, exit_code: Int = 1) {
  expect ran.exit_code == exit_code and ran.stdout == "" and ran.stderr.contains(message)
}

// A tradition's file, with these further fields. It covers 2027, unless it's given other Easters.
fn parish(
  fields: [Str] = [],
  easters: Str = western_easters,
  ranks: Str = parish_ranks,
  seasons: Str = one_season,
) -> Text {
  "\{{easters}, {ranks}, {seasons}{fields.map(field => ", {field}").join("")}}"
}

const western_easters = `"easter": ["2026-04-05", "2027-03-28", "2028-04-16"]`

const parish_ranks = """
  "ranks": [
    \{"name": "solemnity", "on_collision": "transfer_later", "has_eve": true},
    \{"name": "Sunday", "on_collision": "mention"},
    \{"name": "feast", "on_collision": "transfer_later", "blocks_transfers": true},
    \{"name": "memorial", "on_collision": "mention", "is_ordinary": true},
    \{"name": "weekday", "on_collision": "omit", "is_ordinary": true}
  ]
  """

const plain_ranks = """
  "ranks": [
    \{"name": "Sunday", "on_collision": "mention"},
    \{"name": "feast", "on_collision": "transfer_later"},
    \{"name": "fast day", "on_collision": "mention"},
    \{"name": "weekday", "on_collision": "omit", "is_ordinary": true}
  ]
  """

const one_season = """
  "seasons": [
    \{"name": "Ordinary Time", "begins": "January 1", "sundays": "Sunday", "weekdays": "weekday"}
  ]
  """

fn feasts_field(entries: [Str]) -> Text { "\"feasts\": [{entries.join(", ")}]" }

fn intentions_field(begin: Str, cycle: [Str]) -> Text {
  "\"intentions\": \{\"begin\": \"{begin}\", \"cycle\": [{cycle.join(", ")}]}"
}

fn circle() -> Text {
  feasts = [
    ("Visitation", "May 31", "feast"),
    ("Petronilla", "May 31", "memorial"),
    ("Joan", "May 30", "feast"),
  ]
  intentions = Intentions { begin: on("2027-05-31"), cycle: undated(["The sick", "Peace"]) }
  json.encode(Tradition { ..small_tradition(feasts), intentions })
}

test "a sheet shows the day, its mentions, its evening and the reasons" with scenarios {
  expected = """
    Monday 31 May 2027
      Season:    Ordinary Time
      Day:       Visitation (feast)
      Mentioned: Petronilla
      Evening:   Visitation
      - Petronilla (memorial) gives way to Visitation, which ranks higher, and is mentioned.
      - This isn't an ordinary day, so "The sick" waits until Wednesday 2 June 2027.

    """
  expect run_on(circle(), "sheet t.json 2027-05-31") == CommandResult { stdout: expected }
}

test "sheets are the same alone or together" with scenarios {
  dates = ["2027-12-31", "2028-01-01", "2028-01-02"]
  alone = dates.map(date => run_on(circle(), "sheet t.json {date}").stdout)
  expect alone[1].contains("  Evening:   Eve of Sunday in Ordinary Time\n  Intention: Peace\n")
  expect run_on(circle(), "sheet t.json 2027-12-31 2028-01-02").stdout == alone.join("\n")
}

test "a year has a line for each day" with scenarios {
  year = run_on(circle(), "year t.json 2027").stdout
  expect year.lines().size == 365
  expect year.contains(
    "2027-06-01  Joan (from 2027-05-30)\n2027-06-02  Wednesday in Ordinary Time | The sick\n"
  )
}

test "the moves leave out quiet days" with scenarios {
  moves = run_on(circle(), "moves t.json 2027").stdout
  expect moves.contains("\nTuesday 1 June 2027\n  - Joan is transferred from Sunday 30 May 2027")
  expect not moves.contains("Thursday 3 June 2027")
}

test "a mistake in the file is named" with scenarios {
  expect run_on("\{\n\"easter\": 1}", "year t.json 2027").stderr.starts_with("feasts: t.json:2: ")

  file = circle().replace("2027-03-28", "2027-03-27")
  stderr = "feasts: t.json: Easter is given as 2027-03-27, which isn't a Sunday\n"
  expect run_on(file, "year t.json 2027") == CommandResult { exit_code: 1, stderr }
}

test "each kind of mistake is refused in words that say what to mend" with scenarios {
  (right, wrong, message) = each(
    (`"2026-04-05","2027-03-28",`, "", "give Easter for at least three years"),
    (`"2027-03-28",`, "", "but 2026-04-05 is followed by 2028-04-16"),
    ("January 1", "April 1", "exactly once between the Easters of 2026-04-05 and 2027-03-28"),
    (`"name":"memorial"`, `"name":"Feast"`, `the rank "Feast" is listed twice`),
    (
      `"rank":"memorial"`,
      `"rank":"minor"`,
      `"Petronilla" has the rank "minor", which isn't listed`,
    ),
    (`"The sick","Peace"`, "", "the cycle of intentions is empty"),
    ("Peace", "the sick", `the intention "the sick" is listed twice`),
    (`"is_ordinary":true`, `"is_ordinary":false`, "no day could take an intention"),
    ("2027-05-31", "2026-12-31", "the intentions begin before the calendar does, on 2027-01-01"),
  )
  expect_refusal(run_on(circle().replace(right, wrong), "year t.json 2027"), message)
}

test "a request that can't be met prints nothing but why" with scenarios {
  (arguments, exit_code, message) = each(
    ("year t.json 2029", 1, "only runs from 2027-01-01 to 2028-12-31"),
    ("sheet t.json 2028-12-31 2029-01-01", 1, "only runs from"),
    ("sheet t.json 2027-02-02 2027-02-01", 2, "LAST is before DATE"),
    ("sheet t.json 2027-02-30", 2, "DATE"),
    ("year missing.json 2027", 2, "no such file or folder"),
  )
  expect_refusal(run_on(circle(), arguments), message, exit_code)
}

test "a damaged file is refused or settled, and never panics" (position: u16, byte: u8) {
  var text = circle().into_bytes()
  text[Int(position) % text.size] = byte
  built = Calendar(Tradition.from_json(text)) catch _ { return }
  expect feasts.daily_sheet(built.day(built.covered.last)).contains("Day:")
}

const apostles_fast = """
  "seasons": [
    \{"name": "Pascha", "begins": "Easter", "sundays": "Sunday", "weekdays": "weekday"},
    \{"name": "the Apostles' Fast", "begins": "57 days after Easter", "begins_by": "June 28",
      "sundays": "Sunday", "weekdays": "fast day"},
    \{"name": "Summer", "begins": "June 29", "sundays": "Sunday", "weekdays": "weekday"}
  ]
  """

test "a fast that would begin too late doesn't happen" with scenarios {
  easters = `"easter": ["2023-04-16", "2024-05-05", "2025-04-20"]`
  intentions = `"intentions": {"begin": "2024-06-29", "cycle": ["The sick", "Peace"]}`
  stdout = """
    Sunday 30 June 2024
      Season:    Summer
      Day:       Sunday in Summer (Sunday)
      Evening:   Sunday in Summer
      - This isn't an ordinary day, so "Peace" waits until Monday 1 July 2024.

    Monday 1 July 2024
      Season:    Summer
      Day:       Monday in Summer (weekday)
      Evening:   Monday in Summer
      Intention: Peace

    """
  expect run_on(
    parish([intentions], easters, plain_ranks, apostles_fast),
    "sheet t.json 2024-06-30 2024-07-01",
  ) == CommandResult { stdout }
}

test "a fast still begins on the last date that it may" with scenarios {
  easters = `"easter": ["2026-04-12", "2027-05-02", "2028-04-16"]`
  seasons = apostles_fast.replace("June 28", each("June 28", "28 June"))
  stdout = """
    Sunday 27 June 2027
      Season:    Pascha
      Day:       Sunday in Pascha (Sunday)
      Evening:   Sunday in Pascha

    Monday 28 June 2027
      Season:    the Apostles' Fast
      Day:       Monday in the Apostles' Fast (fast day)
      Evening:   Monday in the Apostles' Fast

    Tuesday 29 June 2027
      Season:    Summer
      Day:       Tuesday in Summer (weekday)
      Evening:   Tuesday in Summer

    """
  expect run_on(parish([], easters, plain_ranks, seasons), "sheet t.json 2027-06-27 2027-06-29")
    == CommandResult { stdout }
}

test "a season can only begin by a month and a day" with scenarios {
  seasons = apostles_fast.replace("June 28", each("Easter", "0 days after June 28", "2027-06-28"))
  expect_refusal(
    run_on(parish(ranks: plain_ranks, seasons: seasons), "year t.json 2027"),
    `"seasons[1].begins_by": must be a month and a day, like "June 28" or "28 June"`,
  )
}

test "one season has to begin in every year" with scenarios {
  seasons = """
    "seasons": [\{"name": "Eastertide", "begins": "Easter", "begins_by": "April 30",
      "sundays": "Sunday", "weekdays": "weekday"}]
    """
  expect_refusal(
    run_on(parish(ranks: plain_ranks, seasons: seasons), "year t.json 2027"),
    "every season has begins_by",
  )
}

test "a mistyped Easter is refused, with the first pair that shows it" with scenarios {
  (right, wrong, arguments, pair) = each(
    ("2027-03-28", "2027-02-28", "sheet t.json 2027-02-28", "2026-04-05 is followed by 2027-02-28"),
    ("2028-04-16", "2028-04-23", "year t.json 2027", "2027-03-28 is followed by 2028-04-23"),
  )
  expect_refusal(
    run_on(parish([], western_easters.replace(right, wrong), plain_ranks), arguments),
    "each Easter has to be 50 to 55 weeks after the one before, but {pair}",
  )
}

const st_luke = `{"name": "St Luke", "date": "October 18", "rank": "feast"}`

test "a feast that's listed twice is refused" with scenarios {
  (again, message) = each(
    (st_luke, `the feast "St Luke" is listed twice`),
    (
      `{"name": "st luke ", "date": "18 October", "rank": "fast day"}`,
      `the feast "st luke " is listed twice`,
    ),
  )
  feasts = feasts_field([st_luke, again])
  expect_refusal(run_on(parish([feasts], ranks: plain_ranks), "sheet t.json 2027-10-18"), message)
}

test "feasts of one name with different rules are two feasts, even when they meet" with scenarios {
  feasts = feasts_field([st_luke, st_luke.replace("October 18", "Monday after October 17")])
  stdout = """
    Monday 18 October 2027
      Season:    Ordinary Time
      Day:       St Luke (feast)
      Evening:   St Luke
      - St Luke (feast) gives way to St Luke, which has the same rank but is listed first, and is transferred to the next open day, Tuesday 19 October 2027.

    Tuesday 19 October 2027
      Season:    Ordinary Time
      Day:       St Luke (feast)
      Evening:   St Luke
      - St Luke is transferred from Monday 18 October 2027, where it gave way to St Luke (feast).

    """
  expect run_on(parish([feasts], ranks: plain_ranks), "sheet t.json 2027-10-18 2027-10-19")
    == CommandResult { stdout }
}

// Which of these was running on 2026-05-01 depends on the Easter of 2025.
const may_year = """
  "year_begins": "May 1",
  "seasons": [
    \{"name": "Summer", "begins": "June 29", "sundays": "Sunday", "weekdays": "weekday"},
    \{"name": "Harvest", "begins": "14th Sunday after Easter", "sundays": "Sunday", "weekdays": "weekday"}
  ]
  """

const four_easters = `"easter": ["2026-04-05", "2027-03-28", "2028-04-16", "2029-04-01"]`

const unknown_season =
  "the season of 2026-05-01 depends on the Easter before the first that's given: give that one too"

test "a year whose first season is unknown is refused for that reason" with scenarios {
  easters = each(western_easters, four_easters)
  arguments = each(
    "year t.json 2027",
    "moves t.json 2027",
    "sheet t.json 2026-05-01",
    "sheet t.json 2027-04-30",
    "sheet t.json 2027-04-30 2027-05-01",
  )
  expect_refusal(run_on(parish([], easters, plain_ranks, may_year), arguments), unknown_season)
}

test "so are intentions that begin in that year" with scenarios {
  intentions = `"intentions": {"begin": "2026-12-01", "cycle": ["Peace"]}`
  ran = run_on(parish([intentions], four_easters, plain_ranks, may_year), "year t.json 2027")
  expect_refusal(ran, "the intentions begin before the calendar does, on 2027-05-01")
  expect_refusal(ran, unknown_season)
}

test "a feast only exists within its dates, but may be transferred out of them" with scenarios {
  feasts = feasts_field([
    `{"name": "St Oswald", "date": "February 29", "rank": "memorial", "from": "2027-03-01"}`,
    `{"name": "Our Dedication", "date": "February 28", "rank": "feast", "until": "2027-02-28"}`,
    `{"name": "St David", "date": "March 1", "rank": "feast", "until": "2027-02-28"}`,
    `{"name": "St Chad", "date": "March 2", "rank": "memorial", "until": "2027-03-01"}`,
    `{"name": "St Chad", "date": "2 March", "rank": "feast", "from": "2027-03-02"}`,
  ])
  stdout = """
    Sunday 28 February 2027
      Season:    Ordinary Time
      Day:       Sunday in Ordinary Time (Sunday)
      Evening:   Sunday in Ordinary Time
      - Our Dedication (feast) gives way to Sunday in Ordinary Time, which ranks higher, and is transferred to the next open day, Monday 1 March 2027.

    Monday 1 March 2027
      Season:    Ordinary Time
      Day:       Our Dedication (feast)
      Evening:   Our Dedication
      - Our Dedication is transferred from Sunday 28 February 2027, where it gave way to Sunday in Ordinary Time (Sunday).

    Tuesday 2 March 2027
      Season:    Ordinary Time
      Day:       St Chad (feast)
      Evening:   St Chad

    """
  expect run_on(parish([feasts]), "sheet t.json 2027-02-28 2027-03-02") == CommandResult { stdout }
}

test "a feast is listed twice if its periods share a day" with scenarios {
  feasts = feasts_field([
    `{"name": "St Chad", "date": "March 2", "rank": "memorial", "until": "2027-06-01"}`,
    `{"name": "St Chad", "date": "March 2", "rank": "feast", "from": "2027-06-01"}`,
  ])
  expect_refusal(
    run_on(parish([feasts]), "sheet t.json 2027-06-01"),
    `the feast "St Chad" is listed twice`,
  )
}

test "a mistake in a feast's dates is refused" with scenarios {
  (dates, message) = each(
    (
      `"date": "June 10", "from": "2027-06-10", "until": "2027-06-09"`,
      `"Confirmation" ends before it begins`,
    ),
    (`"date": "June 10", "from": "2027-02-29"`, `"feasts[0].from": must be`),
    (`"date": "June 10", "until": "June 30"`, `"feasts[0].until": must be`),
    (`"date": "2027-06-10", "until": "2027-06-30"`, `the feast "Confirmation" has a full date`),
    (`"date": "2027-06-10", "from": "2027-06-10"`, `the feast "Confirmation" has a full date`),
    (`"date": "2027-02-29"`, `or be a real date like "2027-06-10"`),
  )
  feasts = feasts_field(["\{\"name\": \"Confirmation\", \"rank\": \"feast\", {dates}}"])
  expect_refusal(run_on(parish([feasts]), "sheet t.json 2027-06-01"), message)
}

test "a feast with a full date falls just once, like any other" with scenarios {
  feasts = feasts_field([
    st_luke,
    `{"name": "The Bishop's Visit", "date": "2027-10-18", "rank": "solemnity"}`,
    `{"name": "The Bishop's Visit", "date": "2026-10-20", "rank": "solemnity"}`,
    `{"name": "Our Centenary", "date": "2040-10-19", "rank": "solemnity"}`,
  ])
  intentions = `"intentions": {"begin": "2027-10-16", "cycle": ["The sick", "Peace"]}`
  stdout = """
    Sunday 17 October 2027
      Season:    Ordinary Time
      Day:       Sunday in Ordinary Time (Sunday)
      Evening:   Eve of The Bishop's Visit
      - The evening goes to the eve of The Bishop's Visit (solemnity), which ranks higher.
      - This isn't an ordinary day, so "Peace" waits until Wednesday 20 October 2027.

    Monday 18 October 2027
      Season:    Ordinary Time
      Day:       The Bishop's Visit (solemnity)
      Evening:   The Bishop's Visit
      - St Luke (feast) gives way to The Bishop's Visit, which ranks higher, and is transferred to the next open day, Tuesday 19 October 2027.
      - This isn't an ordinary day, so "Peace" waits until Wednesday 20 October 2027.

    Tuesday 19 October 2027
      Season:    Ordinary Time
      Day:       St Luke (feast)
      Evening:   St Luke
      - St Luke is transferred from Monday 18 October 2027, where it gave way to The Bishop's Visit (solemnity).
      - This isn't an ordinary day, so "Peace" waits until Wednesday 20 October 2027.

    Wednesday 20 October 2027
      Season:    Ordinary Time
      Day:       Wednesday in Ordinary Time (weekday)
      Evening:   Wednesday in Ordinary Time
      Intention: Peace

    """
  expect run_on(parish([feasts, intentions]), "sheet t.json 2027-10-17 2027-10-20")
    == CommandResult { stdout }
}

test "a season or a year can't begin on a full date" with scenarios {
  (fields, message) = each(
    (one_season.replace("January 1", "2027-01-01"), `"seasons[0].begins": must be like`),
    ("{one_season}, \"year_begins\": \"2027-01-01\"", `"year_begins": must be like`),
  )
  expect_refusal(run_on(parish(ranks: plain_ranks, seasons: fields), "year t.json 2027"), message)
}

test "a mistake in a cycle's entry is refused" with scenarios {
  (entry, message) = each(
    (
      `{"name": "Anna", "from": "2027-06-10", "until": "2027-06-09"}`,
      `"Anna" ends before it begins`,
    ),
    (
      `{"name": "Anna", "until": "2027-06-09"}, {"name": "anna", "from": "2027-06-09"}`,
      `the intention "anna" is listed twice`,
    ),
    (`{"name": "Anna", "from": "2027-06-31"}`, `"intentions.cycle[1].from": must be`),
    (
      `{"name": "Anna", "till": "2027-06-30"}`,
      `"intentions.cycle[1]": line 9: the name at column 78 isn't allowed here`,
    ),
    (`{"from": "2027-06-01"}`, `"intentions.cycle[1].name": `),
    (`{"name": " "}`, `"intentions.cycle[1].name": can't be blank`),
    (`" "`, `"intentions.cycle[1]": can't be blank`),
  )
  intentions = intentions_field("2027-06-01", [`"Peace"`, entry])
  expect_refusal(run_on(parish([intentions]), "sheet t.json 2027-06-01"), message)
}

test "intentions join and leave the list on their dates" with scenarios {
  intentions = intentions_field("2027-05-28", [
    `"The sick"`,
    `{"name": "Travelers", "until": "2027-06-02"}`,
    `"Peace"`,
    `{"name": "Anna", "from": "2027-06-01"}`,
  ])
  stdout = """
    Tuesday 1 June 2027
      Season:    Ordinary Time
      Day:       Tuesday in Ordinary Time (weekday)
      Evening:   Tuesday in Ordinary Time
      Intention: Anna
      - "Anna" joins the list today.

    Wednesday 2 June 2027
      Season:    Ordinary Time
      Day:       Wednesday in Ordinary Time (weekday)
      Evening:   Wednesday in Ordinary Time
      Intention: The sick
      - "Travelers" leaves the list after today.

    Thursday 3 June 2027
      Season:    Ordinary Time
      Day:       Thursday in Ordinary Time (weekday)
      Evening:   Thursday in Ordinary Time
      Intention: Peace

    Friday 4 June 2027
      Season:    Ordinary Time
      Day:       Friday in Ordinary Time (weekday)
      Evening:   Friday in Ordinary Time
      Intention: Anna

    Saturday 5 June 2027
      Season:    Ordinary Time
      Day:       Saturday in Ordinary Time (weekday)
      Evening:   Saturday in Ordinary Time
      Intention: The sick

    Sunday 6 June 2027
      Season:    Ordinary Time
      Day:       Sunday in Ordinary Time (Sunday)
      Evening:   Sunday in Ordinary Time
      - This isn't an ordinary day, so "Peace" waits until Monday 7 June 2027.

    Monday 7 June 2027
      Season:    Ordinary Time
      Day:       Monday in Ordinary Time (weekday)
      Evening:   Monday in Ordinary Time
      Intention: Peace

    Tuesday 8 June 2027
      Season:    Ordinary Time
      Day:       Tuesday in Ordinary Time (weekday)
      Evening:   Tuesday in Ordinary Time
      Intention: Anna

    """
  expect run_on(parish([intentions]), "sheet t.json 2027-06-01 2027-06-08")
    == CommandResult { stdout }
  moves = run_on(parish([intentions]), "moves t.json 2027").stdout
  expect moves.contains("Tuesday 1 June 2027\n  - \"Anna\" joins the list today.\n")
}

test "an intention waits for its own turn, even if a newcomer's is first" with scenarios {
  intentions = intentions_field("2027-06-05", [
    `"The sick"`,
    `{"name": "Anna", "from": "2027-06-07"}`,
    `"Peace"`,
    `{"name": "Ben", "from": "2027-06-07", "until": "2027-06-07"}`,
  ])
  stdout = """
    Saturday 5 June 2027
      Season:    Ordinary Time
      Day:       Saturday in Ordinary Time (weekday)
      Evening:   Saturday in Ordinary Time
      Intention: The sick

    Sunday 6 June 2027
      Season:    Ordinary Time
      Day:       Sunday in Ordinary Time (Sunday)
      Evening:   Sunday in Ordinary Time
      - This isn't an ordinary day, so "Peace" waits until Tuesday 8 June 2027.

    Monday 7 June 2027
      Season:    Ordinary Time
      Day:       Monday in Ordinary Time (weekday)
      Evening:   Monday in Ordinary Time
      Intention: Anna
      - "Anna" joins the list today.
      - "Ben" joins the list today.
      - "Ben" leaves the list after today, without having had a turn.

    Tuesday 8 June 2027
      Season:    Ordinary Time
      Day:       Tuesday in Ordinary Time (weekday)
      Evening:   Tuesday in Ordinary Time
      Intention: Peace

    Wednesday 9 June 2027
      Season:    Ordinary Time
      Day:       Wednesday in Ordinary Time (weekday)
      Evening:   Wednesday in Ordinary Time
      Intention: The sick

    """
  expect run_on(parish([intentions]), "sheet t.json 2027-06-05 2027-06-09")
    == CommandResult { stdout }
}

test "a missed turn and an empty list are explained, but nothing before begin" with scenarios {
  intentions = intentions_field("2027-06-04", [
    `{"name": "Dora", "from": "2027-06-08"}`,
    `{"name": "Anna", "from": "2027-06-03", "until": "2027-06-05"}`,
    `{"name": "Ben", "from": "2027-06-06", "until": "2027-06-06"}`,
    `{"name": "Carl", "from": "2027-06-08"}`,
  ])
  stdout = """
    Thursday 3 June 2027
      Season:    Ordinary Time
      Day:       Thursday in Ordinary Time (weekday)
      Evening:   Thursday in Ordinary Time

    Friday 4 June 2027
      Season:    Ordinary Time
      Day:       Friday in Ordinary Time (weekday)
      Evening:   Friday in Ordinary Time
      Intention: Anna

    Saturday 5 June 2027
      Season:    Ordinary Time
      Day:       Saturday in Ordinary Time (weekday)
      Evening:   Saturday in Ordinary Time
      Intention: Anna
      - "Anna" leaves the list after today.

    Sunday 6 June 2027
      Season:    Ordinary Time
      Day:       Sunday in Ordinary Time (Sunday)
      Evening:   Sunday in Ordinary Time
      - This isn't an ordinary day, so "Ben" misses its turn.
      - "Ben" joins the list today.
      - "Ben" leaves the list after today, without having had a turn.

    Monday 7 June 2027
      Season:    Ordinary Time
      Day:       Monday in Ordinary Time (weekday)
      Evening:   Monday in Ordinary Time
      - No intention is on the list today.

    Tuesday 8 June 2027
      Season:    Ordinary Time
      Day:       Tuesday in Ordinary Time (weekday)
      Evening:   Tuesday in Ordinary Time
      Intention: Carl
      - "Dora" joins the list today.
      - "Carl" joins the list today.

    Wednesday 9 June 2027
      Season:    Ordinary Time
      Day:       Wednesday in Ordinary Time (weekday)
      Evening:   Wednesday in Ordinary Time
      Intention: Dora

    Thursday 10 June 2027
      Season:    Ordinary Time
      Day:       Thursday in Ordinary Time (weekday)
      Evening:   Thursday in Ordinary Time
      Intention: Carl

    """
  expect run_on(parish([intentions]), "sheet t.json 2027-06-03 2027-06-10")
    == CommandResult { stdout }
}

// Expects the whole sheets of some days without feasts, given the lines that end each of them.
fn expect_prayers(cycle: [Str], first: Str, endings: [List<Text>], begin: Str = "2027-06-01") {
  sheets = List.filled_by(endings.size, i => {
    heading = explain.long_date(plus(on(first), i))
    (weekday, _) = heading.cut(' ')
    rank = if weekday == "Sunday" { "Sunday" } else { "weekday" }
    lines: List<Text> = [
      heading,
      "Season:    Ordinary Time",
      "Day:       {weekday} in Ordinary Time ({rank})",
      "Evening:   {weekday} in Ordinary Time",
    ]
    (lines + endings[i]).join("\n  ") + "\n"
  })

  dates = "{first} {plus(on(first), endings.size - 1)}"
  expect run_on(parish([intentions_field(begin, cycle)]), "sheet t.json {dates}")
    == CommandResult { stdout: sheets.join("\n") }
}

test "someone who comes back takes her turns at her earliest entry's place" with scenarios {
  cycle = [
    `"The sick"`,
    `{"name": "Anna", "from": "2027-06-01", "until": "2027-06-30"}`,
    `"Peace"`,
    `"Travelers"`,
    `{"name": "Anna", "from": "2027-09-01"}`,
  ]
  expect_prayers(cycle, "2027-08-31", [
    ["Intention: Travelers"],
    ["Intention: The sick", `- "Anna" joins the list today.`],
    ["Intention: Anna"],
    ["Intention: Peace"],
    ["Intention: Travelers"],
    [`- This isn't an ordinary day, so "The sick" waits until Monday 6 September 2027.`],
    ["Intention: The sick"],
    ["Intention: Anna"],
  ])
}

test "entries may be in any order of dates, and each has its own spelling" with scenarios {
  cycle = [
    `{"name": "ANNA", "from": "2027-11-01", "until": "2027-11-04"}`,
    `"The sick"`,
    `{"name": "Anna", "until": "2027-06-10"}`,
    `"Peace"`,
    `{"name": "Anna", "from": "2027-08-01", "until": "2027-08-31"}`,
  ]
  expect_prayers(cycle, "2027-11-01", [
    ["Intention: ANNA", `- "ANNA" joins the list today.`],
    ["Intention: Peace"],
    ["Intention: The sick"],
    ["Intention: ANNA", `- "ANNA" leaves the list after today.`],
    ["Intention: Peace"],
  ])
}

test "she misses her turn if her period ends first, even if she comes back" with scenarios {
  cycle = [
    `"The sick"`,
    `{"name": "Anna", "until": "2027-07-06"}`,
    `"Peace"`,
    `"Children"`,
    `{"name": "Anna", "from": "2027-07-11", "until": "2027-07-11"}`,
    `"Prisoners"`,
    `{"name": "Anna", "from": "2027-07-15"}`,
  ]
  endings: List<List<Text>> = [
    ["Intention: The sick"],
    [
      `- This isn't an ordinary day, so "Anna" misses its turn.`,
      `- "Anna" joins the list today.`,
      `- "Anna" leaves the list after today, without having had a turn.`,
    ],
    ["Intention: Peace"],
    ["Intention: Children"],
    ["Intention: Prisoners"],
    ["Intention: The sick", `- "Anna" joins the list today.`],
    ["Intention: Anna"],
  ]
  expect_prayers(cycle, "2027-07-10", endings, begin: "2027-07-05")
}

test "she isn't due just because the cycle reaches a later entry of hers" with scenarios {
  cycle = [
    `"The sick"`,
    `{"name": "Anna", "from": "2027-06-01", "until": "2027-06-30"}`,
    `"Peace"`,
    `{"name": "Anna", "from": "2027-09-05", "until": "2027-09-05"}`,
    `{"name": "Anna", "from": "2027-11-01"}`,
  ]
  expect_prayers(cycle, "2027-09-04", [
    ["Intention: Peace"],
    [
      `- This isn't an ordinary day, so "The sick" waits until Monday 6 September 2027.`,
      `- "Anna" joins the list today.`,
      `- "Anna" leaves the list after today, without having had a turn.`,
    ],
    ["Intention: The sick"],
  ])
}

test "a turn in a later period doesn't count as she leaves" with scenarios {
  cycle = [
    `"The sick"`,
    `"Peace"`,
    `{"name": "Anna", "from": "2027-06-01", "until": "2027-06-02"}`,
    `{"name": "Anna", "from": "2027-07-01"}`,
  ]
  expect_prayers(cycle, "2027-06-01", [
    ["Intention: The sick", `- "Anna" joins the list today.`],
    ["Intention: Peace", `- "Anna" leaves the list after today, without having had a turn.`],
    ["Intention: The sick"],
  ])
}

test "she's off the list between her periods" with scenarios {
  cycle = [`{"name": "Anna", "until": "2027-06-01"}`, `{"name": "Anna", "from": "2027-06-03"}`]
  expect_prayers(cycle, "2027-06-01", [
    ["Intention: Anna", `- "Anna" leaves the list after today.`],
    ["- No intention is on the list today."],
    ["Intention: Anna", `- "Anna" joins the list today.`],
  ])
}

test "an intention is listed twice if any two of its periods share a day" with scenarios {
  intentions = intentions_field("2027-06-01", [
    `{"name": "Anna", "from": "2027-06-01", "until": "2027-06-30"}`,
    `"Peace"`,
    `{"name": "Anna", "from": "2027-10-01"}`,
    `{"name": "Anna", "from": "2027-06-30", "until": "2027-07-31"}`,
  ])
  expect_refusal(
    run_on(parish([intentions]), "sheet t.json 2027-06-01"),
    `the intention "Anna" is listed twice`,
  )
}

test "a plain name can't be listed again, but a backward period is named first" with scenarios {
  (again, message) = each(
    (`{"name": "anna", "from": "2027-09-01"}`, `the intention "anna" is listed twice`),
    (
      `"anna", {"name": "ANNA", "from": "2027-09-01", "until": "2027-08-31"}`,
      `"ANNA" ends before it begins`,
    ),
  )
  intentions = intentions_field("2027-06-01", [`"Anna"`, `"Peace"`, again])
  expect_refusal(run_on(parish([intentions]), "sheet t.json 2027-06-01"), message)
}

test "after a break, the round goes on from where it stopped" with scenarios {
  cycle = [
    `{"name": "The sick", "until": "2027-07-31"}`,
    `{"name": "The sick", "from": "2027-09-01"}`,
    `{"name": "Peace", "until": "2027-07-31"}`,
    `{"name": "Peace", "from": "2027-09-01"}`,
    `{"name": "Children", "until": "2027-07-31"}`,
    `{"name": "Children", "from": "2027-09-01"}`,
  ]
  endings: List<List<Text>> = [
    [
      "Intention: Children",
      `- "The sick" joins the list today.`,
      `- "Peace" joins the list today.`,
      `- "Children" joins the list today.`,
    ],
    ["Intention: The sick"],
    ["Intention: Peace"],
  ]
  expect_prayers(cycle, "2027-09-01", endings, begin: "2027-07-30")
}

test "only a period that began on or after begin is said to have had no turn" with scenarios {
  cycle = [
    `"Peace"`,
    `"The sick"`,
    `{"name": "Ben", "until": "2027-07-06"}`,
    `{"name": "Cai", "from": "2027-07-05", "until": "2027-07-06"}`,
    `{"name": "Anna", "from": "2027-06-01", "until": "2027-07-06"}`,
  ]
  ending: List<Text> = [
    "Intention: The sick",
    `- "Ben" leaves the list after today.`,
    `- "Cai" leaves the list after today, without having had a turn.`,
    `- "Anna" leaves the list after today.`,
  ]
  expect_prayers(cycle, "2027-07-06", [ending], begin: "2027-07-05")
}

const st_luke_raised = `{"name": "St Luke", "date": "2027-10-18", "rank": "solemnity"}`

test "a full date on which a yearly feast of that name falls is refused" with scenarios {
  feasts = feasts_field([st_luke, st_luke_raised])
  expect_refusal(
    run_on(parish([feasts]), "sheet t.json 2027-10-19"),
    `the feast "St Luke" is listed twice`,
  )
}

test "a saint is raised for one year by leaving that year out of his periods" with scenarios {
  feasts = feasts_field([
    `{"name": "St Luke", "date": "October 18", "rank": "feast", "until": "2026-12-31"}`,
    st_luke_raised,
    `{"name": "St Luke", "date": "October 18", "rank": "feast", "from": "2028-01-01"}`,
  ])
  stdout = """
    Monday 18 October 2027
      Season:    Ordinary Time
      Day:       St Luke (solemnity)
      Evening:   St Luke

    Tuesday 19 October 2027
      Season:    Ordinary Time
      Day:       Tuesday in Ordinary Time (weekday)
      Evening:   Tuesday in Ordinary Time

    """
  expect run_on(parish([feasts]), "sheet t.json 2027-10-18 2027-10-19") == CommandResult { stdout }
}

test "a feast that's pasted again with a no-break space is listed twice" with scenarios {
  feasts = feasts_field([st_luke, st_luke.replace("St Luke", `St\u00a0Luke`)])
  message = "the feast \"St\u{a0}Luke\" is listed twice"
  expect_refusal(run_on(parish([feasts]), "sheet t.json 2027-10-19"), message)
}

test "names that look the same are one intention, but are printed as typed" with scenarios {
  cycle = [
    `{"name": "Anna  B", "from": "2027-07-01"}`,
    `{"name": "O’Neil", "from": "2027-07-01"}`,
    `"The sick"`,
    `{"name": "O'Neil", "until": "2027-05-31"}`,
    `"Peace"`,
    `{"name": "Anna B", "until": "2027-05-31"}`,
  ]
  endings: List<List<Text>> = [
    ["Intention: The sick"],
    ["Intention: O’Neil"],
    ["Intention: Peace"],
    ["Intention: Anna  B"],
  ]
  expect_prayers(cycle, "2027-07-05", endings, begin: "2027-07-05")
}

test "a name that would print as blank is refused" with scenarios {
  intentions = intentions_field("2027-06-01", [`"Peace"`, `"\u200b"`])
  message = "can't be blank or hold a control character"
  expect_refusal(run_on(parish([intentions]), "sheet t.json 2027-06-02"), message)
}
