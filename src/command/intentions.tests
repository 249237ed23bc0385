// What the command prints of intentions: first as they join and leave, and then as they come back.
import server/scenarios { CommandResult }
import ../main { run_on }
import ../explain
import ../samples { on, plus }
import ./files { intentions_field, parish, strict_ranks }

// Expects the whole sheets of some days without feasts, given the lines that end each of them.
fn expect_prayers(cycle: [Str], first: Str, endings: [List<Text>], begin: Str = "2027-06-01") {
  sheets = List.filled_by(endings.size, i => {
    heading = explain.long_date(plus(on(first), i))
    (weekday, _) = heading.cut(' ')
    rank = if weekday == "Sunday" { "Sunday" } else { "weekday" }
    lines: List<Text> = [
      heading,
      "Season:    Ordinary Time",
      "Day:       {weekday} in Ordinary Time ({rank})",
      "Evening:   {weekday} in Ordinary Time",
    ]
    (lines + endings[i]).join("\n  ") + "\n"
  })

  dates = "{first} {plus(on(first), endings.size - 1)}"
  expect run_on(parish([intentions_field(begin, cycle)]), "sheet t.json {dates}")
    == CommandResult { stdout: sheets.join("\n") }
}

test "intentions join and leave the list on their dates" with scenarios {
  intentions = intentions_field("2027-05-28", [
    `"The sick"`,
    `{"name": "Travelers", "until": "2027-06-02"}`,
    `"Peace"`,
    `{"name": "Anna", "from": "2027-06-01"}`,
  ])
  stdout = """
    Tuesday 1 June 2027
      Season:    Ordinary Time
      Day:       Tuesday in Ordinary Time (weekday)
      Evening:   Tuesday in Ordinary Time
      Intention: Anna
      - "Anna" joins the list today.

    Wednesday 2 June 2027
      Season:    Ordinary Time
      Day:       Wednesday in Ordinary Time (weekday)
      Evening:   Wednesday in Ordinary Time
      Intention: The sick
      - "Travelers" leaves the list after today.

    Thursday 3 June 2027
      Season:    Ordinary Time
      Day:       Thursday in Ordinary Time (weekday)
      Evening:   Thursday in Ordinary Time
      Intention: Peace

    Friday 4 June 2027
      Season:    Ordinary Time
      Day:       Friday in Ordinary Time (weekday)
      Evening:   Friday in Ordinary Time
      Intention: Anna

    Saturday 5 June 2027
      Season:    Ordinary Time
      Day:       Saturday in Ordinary Time (weekday)
      Evening:   Saturday in Ordinary Time
      Intention: The sick

    Sunday 6 June 2027
      Season:    Ordinary Time
      Day:       Sunday in Ordinary Time (Sunday)
      Evening:   Sunday in Ordinary Time
      - This isn't an ordinary day, so "Peace" waits until Monday 7 June 2027.

    Monday 7 June 2027
      Season:    Ordinary Time
      Day:       Monday in Ordinary Time (weekday)
      Evening:   Monday in Ordinary Time
      Intention: Peace

    Tuesday 8 June 2027
      Season:    Ordinary Time
      Day:       Tuesday in Ordinary Time (weekday)
      Evening:   Tuesday in Ordinary Time
      Intention: Anna

    """
  expect run_on(parish([intentions]), "sheet t.json 2027-06-01 2027-06-08")
    == CommandResult { stdout }
  moves = run_on(parish([intentions]), "moves t.json 2027").stdout
  expect moves.contains("Tuesday 1 June 2027\n  - \"Anna\" joins the list today.\n")
}

test "an intention waits for its own turn, even if a newcomer's is first" with scenarios {
  intentions = intentions_field("2027-06-05", [
    `"The sick"`,
    `{"name": "Anna", "from": "2027-06-07"}`,
    `"Peace"`,
    `{"name": "Ben", "from": "2027-06-07", "until": "2027-06-07"}`,
  ])
  stdout = """
    Saturday 5 June 2027
      Season:    Ordinary Time
      Day:       Saturday in Ordinary Time (weekday)
      Evening:   Saturday in Ordinary Time
      Intention: The sick

    Sunday 6 June 2027
      Season:    Ordinary Time
      Day:       Sunday in Ordinary Time (Sunday)
      Evening:   Sunday in Ordinary Time
      - This isn't an ordinary day, so "Peace" waits until Tuesday 8 June 2027.

    Monday 7 June 2027
      Season:    Ordinary Time
      Day:       Monday in Ordinary Time (weekday)
      Evening:   Monday in Ordinary Time
      Intention: Anna
      - "Anna" joins the list today.
      - "Ben" joins the list today.
      - "Ben" leaves the list after today, without having had a turn.

    Tuesday 8 June 2027
      Season:    Ordinary Time
      Day:       Tuesday in Ordinary Time (weekday)
      Evening:   Tuesday in Ordinary Time
      Intention: Peace

    Wednesday 9 June 2027
      Season:    Ordinary Time
      Day:       Wednesday in Ordinary Time (weekday)
      Evening:   Wednesday in Ordinary Time
      Intention: The sick

    """
  expect run_on(parish([intentions]), "sheet t.json 2027-06-05 2027-06-09")
    == CommandResult { stdout }
}

test "a missed turn and an empty list are explained, but nothing before begin" with scenarios {
  intentions = intentions_field("2027-06-04", [
    `{"name": "Dora", "from": "2027-06-08"}`,
    `{"name": "Anna", "from": "2027-06-03", "until": "2027-06-05"}`,
    `{"name": "Ben", "from": "2027-06-06", "until": "2027-06-06"}`,
    `{"name": "Carl", "from": "2027-06-08"}`,
  ])
  stdout = """
    Thursday 3 June 2027
      Season:    Ordinary Time
      Day:       Thursday in Ordinary Time (weekday)
      Evening:   Thursday in Ordinary Time

    Friday 4 June 2027
      Season:    Ordinary Time
      Day:       Friday in Ordinary Time (weekday)
      Evening:   Friday in Ordinary Time
      Intention: Anna

    Saturday 5 June 2027
      Season:    Ordinary Time
      Day:       Saturday in Ordinary Time (weekday)
      Evening:   Saturday in Ordinary Time
      Intention: Anna
      - "Anna" leaves the list after today.

    Sunday 6 June 2027
      Season:    Ordinary Time
      Day:       Sunday in Ordinary Time (Sunday)
      Evening:   Sunday in Ordinary Time
      - This isn't an ordinary day, so "Ben" misses its turn.
      - "Ben" joins the list today.
      - "Ben" leaves the list after today, without having had a turn.

    Monday 7 June 2027
      Season:    Ordinary Time
      Day:       Monday in Ordinary Time (weekday)
      Evening:   Monday in Ordinary Time
      - No intention is on the list today.

    Tuesday 8 June 2027
      Season:    Ordinary Time
      Day:       Tuesday in Ordinary Time (weekday)
      Evening:   Tuesday in Ordinary Time
      Intention: Carl
      - "Dora" joins the list today.
      - "Carl" joins the list today.

    Wednesday 9 June 2027
      Season:    Ordinary Time
      Day:       Wednesday in Ordinary Time (weekday)
      Evening:   Wednesday in Ordinary Time
      Intention: Dora

    Thursday 10 June 2027
      Season:    Ordinary Time
      Day:       Thursday in Ordinary Time (weekday)
      Evening:   Thursday in Ordinary Time
      Intention: Carl

    """
  expect run_on(parish([intentions]), "sheet t.json 2027-06-03 2027-06-10")
    == CommandResult { stdout }
}

test "only a period that began on or after begin is said to have had no turn" with scenarios {
  cycle = [
    `"Peace"`,
    `"The sick"`,
    `{"name": "Ben", "until": "2027-07-06"}`,
    `{"name": "Cai", "from": "2027-07-05", "until": "2027-07-06"}`,
    `{"name": "Anna", "from": "2027-06-01", "until": "2027-07-06"}`,
  ]
  ending: List<Text> = [
    "Intention: The sick",
    `- "Ben" leaves the list after today.`,
    `- "Cai" leaves the list after today, without having had a turn.`,
    `- "Anna" leaves the list after today.`,
  ]
  expect_prayers(cycle, "2027-07-06", [ending], begin: "2027-07-05")
}

test "no sheet has an intention if they begin after the calendar's end" with scenarios {
  intentions = intentions_field("2072-06-01", [`"The sick"`, `"Peace"`])
  stdout = """
    Tuesday 1 June 2027
      Season:    Ordinary Time
      Day:       Tuesday in Ordinary Time (weekday)
      Evening:   Tuesday in Ordinary Time

    """
  expect run_on(parish([intentions], ranks: strict_ranks), "sheet t.json 2027-06-01")
    == CommandResult { stdout }
}

test "someone who comes back takes her turns at her earliest entry's place" with scenarios {
  cycle = [
    `"The sick"`,
    `{"name": "Anna", "from": "2027-06-01", "until": "2027-06-30"}`,
    `"Peace"`,
    `"Travelers"`,
    `{"name": "Anna", "from": "2027-09-01"}`,
  ]
  expect_prayers(cycle, "2027-08-31", [
    ["Intention: Travelers"],
    ["Intention: The sick", `- "Anna" joins the list today.`],
    ["Intention: Anna"],
    ["Intention: Peace"],
    ["Intention: Travelers"],
    [`- This isn't an ordinary day, so "The sick" waits until Monday 6 September 2027.`],
    ["Intention: The sick"],
    ["Intention: Anna"],
  ])
}

test "entries may be in any order of dates, and each has its own spelling" with scenarios {
  cycle = [
    `{"name": "ANNA", "from": "2027-11-01", "until": "2027-11-04"}`,
    `"The sick"`,
    `{"name": "Anna", "until": "2027-06-10"}`,
    `"Peace"`,
    `{"name": "Anna", "from": "2027-08-01", "until": "2027-08-31"}`,
  ]
  expect_prayers(cycle, "2027-11-01", [
    ["Intention: ANNA", `- "ANNA" joins the list today.`],
    ["Intention: Peace"],
    ["Intention: The sick"],
    ["Intention: ANNA", `- "ANNA" leaves the list after today.`],
    ["Intention: Peace"],
  ])
}

test "names that look the same are one intention, but are printed as typed" with scenarios {
  cycle = [
    `{"name": "Anna  B", "from": "2027-07-01"}`,
    `{"name": "O’Neil", "from": "2027-07-01"}`,
    `"The sick"`,
    `{"name": "O'Neil", "until": "2027-05-31"}`,
    `"Peace"`,
    `{"name": "Anna B", "until": "2027-05-31"}`,
  ]
  endings: List<List<Text>> = [
    ["Intention: The sick"],
    ["Intention: O’Neil"],
    ["Intention: Peace"],
    ["Intention: Anna  B"],
  ]
  expect_prayers(cycle, "2027-07-05", endings, begin: "2027-07-05")
}

test "she isn't due just because the cycle reaches a later entry of hers" with scenarios {
  cycle = [
    `"The sick"`,
    `{"name": "Anna", "from": "2027-06-01", "until": "2027-06-30"}`,
    `"Peace"`,
    `{"name": "Anna", "from": "2027-09-05", "until": "2027-09-05"}`,
    `{"name": "Anna", "from": "2027-11-01"}`,
  ]
  expect_prayers(cycle, "2027-09-04", [
    ["Intention: Peace"],
    [
      `- This isn't an ordinary day, so "The sick" waits until Monday 6 September 2027.`,
      `- "Anna" joins the list today.`,
      `- "Anna" leaves the list after today, without having had a turn.`,
    ],
    ["Intention: The sick"],
  ])
}

test "she's off the list between her periods" with scenarios {
  cycle = [`{"name": "Anna", "until": "2027-06-01"}`, `{"name": "Anna", "from": "2027-06-03"}`]
  expect_prayers(cycle, "2027-06-01", [
    ["Intention: Anna", `- "Anna" leaves the list after today.`],
    ["- No intention is on the list today."],
    ["Intention: Anna", `- "Anna" joins the list today.`],
  ])
}

test "after a break, the round goes on from where it stopped" with scenarios {
  cycle = [
    `{"name": "The sick", "until": "2027-07-31"}`,
    `{"name": "The sick", "from": "2027-09-01"}`,
    `{"name": "Peace", "until": "2027-07-31"}`,
    `{"name": "Peace", "from": "2027-09-01"}`,
    `{"name": "Children", "until": "2027-07-31"}`,
    `{"name": "Children", "from": "2027-09-01"}`,
  ]
  endings: List<List<Text>> = [
    [
      "Intention: Children",
      `- "The sick" joins the list today.`,
      `- "Peace" joins the list today.`,
      `- "Children" joins the list today.`,
    ],
    ["Intention: The sick"],
    ["Intention: Peace"],
  ]
  expect_prayers(cycle, "2027-09-01", endings, begin: "2027-07-30")
}

test "she misses her turn if her period ends first, even if she comes back" with scenarios {
  cycle = [
    `"The sick"`,
    `{"name": "Anna", "until": "2027-07-06"}`,
    `"Peace"`,
    `"Children"`,
    `{"name": "Anna", "from": "2027-07-11", "until": "2027-07-11"}`,
    `"Prisoners"`,
    `{"name": "Anna", "from": "2027-07-15"}`,
  ]
  endings: List<List<Text>> = [
    ["Intention: The sick"],
    [
      `- This isn't an ordinary day, so "Anna" misses its turn.`,
      `- "Anna" joins the list today.`,
      `- "Anna" leaves the list after today, without having had a turn.`,
    ],
    ["Intention: Peace"],
    ["Intention: Children"],
    ["Intention: Prisoners"],
    ["Intention: The sick", `- "Anna" joins the list today.`],
    ["Intention: Anna"],
  ]
  expect_prayers(cycle, "2027-07-10", endings, begin: "2027-07-05")
}

test "she misses her turn on a Sunday that ends her period, though she's back on Monday"
    with scenarios {
  intentions = intentions_field("2027-06-05", [
    `"The sick"`,
    `{"name": "Anna", "until": "2027-06-06"}`,
    `{"name": "Anna", "from": "2027-06-07"}`,
  ])
  stdout = """
    Sunday 6 June 2027
      Season:    Ordinary Time
      Day:       Sunday in Ordinary Time (Sunday)
      Evening:   Sunday in Ordinary Time
      - This isn't an ordinary day, so "Anna" misses its turn.
      - "Anna" leaves the list after today.

    Monday 7 June 2027
      Season:    Ordinary Time
      Day:       Monday in Ordinary Time (weekday)
      Evening:   Monday in Ordinary Time
      Intention: Anna
      - "Anna" joins the list today.

    """
  expect run_on(parish([intentions], ranks: strict_ranks), "sheet t.json 2027-06-06 2027-06-07")
    == CommandResult { stdout }
}

test "a turn in a later period doesn't count as she leaves" with scenarios {
  cycle = [
    `"The sick"`,
    `"Peace"`,
    `{"name": "Anna", "from": "2027-06-01", "until": "2027-06-02"}`,
    `{"name": "Anna", "from": "2027-07-01"}`,
  ]
  expect_prayers(cycle, "2027-06-01", [
    ["Intention: The sick", `- "Anna" joins the list today.`],
    ["Intention: Peace", `- "Anna" leaves the list after today, without having had a turn.`],
    ["Intention: The sick"],
  ])
}
