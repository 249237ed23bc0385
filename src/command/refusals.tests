// What the command refuses, and in which words.
import server/scenarios { CommandResult }
import ../main { run_on }
import ./files {
  apostles_fast, circle, feasts_field, intentions_field, one_season, parish, plain_ranks, st_luke,
  st_luke_raised, strict_ranks, western_easters,
}

fn expect_refusal(ran: CommandResult, message: Str, exit_code: Int = 1) {
  expect ran.exit_code == exit_code and ran.stdout == "" and ran.stderr.contains(message)
}

// Requests and files

test "a request that can't be met prints nothing but why" with scenarios {
  (arguments, exit_code, message) = each(
    ("year t.json 2029", 1, "only runs from 2027-01-01 to 2028-12-31"),
    ("sheet t.json 2028-12-31 2029-01-01", 1, "only runs from"),
    ("sheet t.json 2027-02-02 2027-02-01", 2, "LAST is before DATE"),
    ("sheet t.json 2027-02-30", 2, "DATE"),
    ("year missing.json 2027", 2, "no such file or folder"),
  )
  expect_refusal(run_on(circle(), arguments), message, exit_code)
}

test "a run of sheets can't end the day before it begins" with scenarios {
  ran = run_on(parish(ranks: strict_ranks), "sheet t.json 2027-06-02 2027-06-01")
  expect_refusal(ran, "LAST is before DATE", exit_code: 2)
}

test "a mistake in the file is named" with scenarios {
  expect run_on("\{\n\"easter\": 1}", "year t.json 2027").stderr.starts_with("feasts: t.json:2: ")

  file = circle().replace("2027-03-28", "2027-03-27")
  stderr = "feasts: t.json: Easter is given as 2027-03-27, which isn't a Sunday\n"
  expect run_on(file, "year t.json 2027") == CommandResult { exit_code: 1, stderr }
}

test "each kind of mistake is refused in words that say what to mend" with scenarios {
  (right, wrong, message) = each(
    (`"2026-04-05","2027-03-28",`, "", "give Easter for at least three years"),
    (`"2027-03-28",`, "", "but 2026-04-05 is followed by 2028-04-16"),
    ("January 1", "April 1", "exactly once between the Easters of 2026-04-05 and 2027-03-28"),
    (`"name":"memorial"`, `"name":"Feast"`, `the rank "Feast" is listed twice`),
    (
      `"rank":"memorial"`,
      `"rank":"minor"`,
      `"Petronilla" has the rank "minor", which isn't listed`,
    ),
    (`"The sick","Peace"`, "", "the cycle of intentions is empty"),
    ("Peace", "the sick", `the intention "the sick" is listed twice`),
    (`"is_ordinary":true`, `"is_ordinary":false`, "no day could take an intention"),
    ("2027-05-31", "2026-12-31", "the intentions begin before the calendar does, on 2027-01-01"),
  )
  expect_refusal(run_on(circle().replace(right, wrong), "year t.json 2027"), message)
}

test "a name that would print as blank is refused" with scenarios {
  intentions = intentions_field("2027-06-01", [`"Peace"`, `"\u200b"`])
  message = "can't be blank or hold a control character"
  expect_refusal(run_on(parish([intentions]), "sheet t.json 2027-06-02"), message)
}

// Easters, years and seasons

test "a mistyped Easter is refused, with the first pair that shows it" with scenarios {
  (right, wrong, arguments, pair) = each(
    ("2027-03-28", "2027-02-28", "sheet t.json 2027-02-28", "2026-04-05 is followed by 2027-02-28"),
    ("2028-04-16", "2028-04-23", "year t.json 2027", "2027-03-28 is followed by 2028-04-23"),
  )
  expect_refusal(
    run_on(parish([], western_easters.replace(right, wrong), plain_ranks), arguments),
    "each Easter has to be 50 to 55 weeks after the one before, but {pair}",
  )
}

test "a year that isn't covered is refused with the dates of the church years that are"
    with scenarios {
  file = parish([`"year_begins": "4th Sunday before December 25"`], ranks: strict_ranks)
  expect_refusal(run_on(file, "year t.json 2028"), "only runs from 2026-11-29 to 2027-11-27")
}

test "a season can only begin by a month and a day" with scenarios {
  seasons = apostles_fast.replace("June 28", each("Easter", "0 days after June 28", "2027-06-28"))
  expect_refusal(
    run_on(parish(ranks: plain_ranks, seasons: seasons), "year t.json 2027"),
    `"seasons[1].begins_by": must be a month and a day, like "June 28" or "28 June"`,
  )
}

test "a season or a year can't begin on a full date" with scenarios {
  (fields, message) = each(
    (one_season.replace("January 1", "2027-01-01"), `"seasons[0].begins": must be like`),
    ("{one_season}, \"year_begins\": \"2027-01-01\"", `"year_begins": must be like`),
  )
  expect_refusal(run_on(parish(ranks: plain_ranks, seasons: fields), "year t.json 2027"), message)
}

test "one season has to begin in every year" with scenarios {
  seasons = """
    "seasons": [\{"name": "Eastertide", "begins": "Easter", "begins_by": "April 30",
      "sundays": "Sunday", "weekdays": "weekday"}]
    """
  expect_refusal(
    run_on(parish(ranks: plain_ranks, seasons: seasons), "year t.json 2027"),
    "every season has begins_by",
  )
}

// Which of these was running on 2026-05-01 depends on the Easter of 2025.
const may_year = """
  "year_begins": "May 1",
  "seasons": [
    \{"name": "Summer", "begins": "June 29", "sundays": "Sunday", "weekdays": "weekday"},
    \{"name": "Harvest", "begins": "14th Sunday after Easter", "sundays": "Sunday", "weekdays": "weekday"}
  ]
  """

const four_easters = `"easter": ["2026-04-05", "2027-03-28", "2028-04-16", "2029-04-01"]`

const unknown_season =
  "the season of 2026-05-01 depends on the Easter before the first that's given: give that one too"

test "a year whose first season is unknown is refused for that reason" with scenarios {
  easters = each(western_easters, four_easters)
  arguments = each(
    "year t.json 2027",
    "moves t.json 2027",
    "sheet t.json 2026-05-01",
    "sheet t.json 2027-04-30",
    "sheet t.json 2027-04-30 2027-05-01",
  )
  expect_refusal(run_on(parish([], easters, plain_ranks, may_year), arguments), unknown_season)
}

test "so are intentions that begin in that year" with scenarios {
  intentions = `"intentions": {"begin": "2026-12-01", "cycle": ["Peace"]}`
  ran = run_on(parish([intentions], four_easters, plain_ranks, may_year), "year t.json 2027")
  expect_refusal(ran, "the intentions begin before the calendar does, on 2027-05-01")
  expect_refusal(ran, unknown_season)
}

// Feasts

test "a mistake in a feast's dates is refused" with scenarios {
  (dates, message) = each(
    (
      `"date": "June 10", "from": "2027-06-10", "until": "2027-06-09"`,
      `"Confirmation" ends before it begins`,
    ),
    (`"date": "June 10", "from": "2027-02-29"`, `"feasts[0].from": must be`),
    (`"date": "June 10", "until": "June 30"`, `"feasts[0].until": must be`),
    (`"date": "2027-06-10", "until": "2027-06-30"`, `the feast "Confirmation" has a full date`),
    (`"date": "2027-06-10", "from": "2027-06-10"`, `the feast "Confirmation" has a full date`),
    (`"date": "2027-02-29"`, `or be a real date like "2027-06-10"`),
  )
  feasts = feasts_field(["\{\"name\": \"Confirmation\", \"rank\": \"feast\", {dates}}"])
  expect_refusal(run_on(parish([feasts]), "sheet t.json 2027-06-01"), message)
}

test "a feast that's listed twice is refused" with scenarios {
  (again, message) = each(
    (st_luke, `the feast "St Luke" is listed twice`),
    (
      `{"name": "st luke ", "date": "18 October", "rank": "fast day"}`,
      `the feast "st luke " is listed twice`,
    ),
  )
  feasts = feasts_field([st_luke, again])
  expect_refusal(run_on(parish([feasts], ranks: plain_ranks), "sheet t.json 2027-10-18"), message)
}

test "a feast that's pasted again with a no-break space is listed twice" with scenarios {
  feasts = feasts_field([st_luke, st_luke.replace("St Luke", `St\u00a0Luke`)])
  message = "the feast \"St\u{a0}Luke\" is listed twice"
  expect_refusal(run_on(parish([feasts]), "sheet t.json 2027-10-19"), message)
}

test "a feast is listed twice if its periods share a day" with scenarios {
  feasts = feasts_field([
    `{"name": "St Chad", "date": "March 2", "rank": "memorial", "until": "2027-06-01"}`,
    `{"name": "St Chad", "date": "March 2", "rank": "feast", "from": "2027-06-01"}`,
  ])
  expect_refusal(
    run_on(parish([feasts]), "sheet t.json 2027-06-01"),
    `the feast "St Chad" is listed twice`,
  )
}

test "a full date on which a yearly feast of that name falls is refused" with scenarios {
  feasts = feasts_field([st_luke, st_luke_raised])
  expect_refusal(
    run_on(parish([feasts]), "sheet t.json 2027-10-19"),
    `the feast "St Luke" is listed twice`,
  )
}

// Intentions

test "a mistake in a cycle's entry is refused" with scenarios {
  (written, message) = each(
    (
      `{"name": "Anna", "from": "2027-06-10", "until": "2027-06-09"}`,
      `"Anna" ends before it begins`,
    ),
    (
      `{"name": "Anna", "until": "2027-06-09"}, {"name": "anna", "from": "2027-06-09"}`,
      `the intention "anna" is listed twice`,
    ),
    (`{"name": "Anna", "from": "2027-06-31"}`, `"intentions.cycle[1].from": must be`),
    (
      `{"name": "Anna", "till": "2027-06-30"}`,
      `"intentions.cycle[1]": line 9: the name at column 78 isn't allowed here`,
    ),
    (`{"from": "2027-06-01"}`, `"intentions.cycle[1].name": `),
    (`{"name": " "}`, `"intentions.cycle[1].name": can't be blank`),
    (`" "`, `"intentions.cycle[1]": can't be blank`),
  )
  intentions = intentions_field("2027-06-01", [`"Peace"`, written])
  expect_refusal(run_on(parish([intentions]), "sheet t.json 2027-06-01"), message)
}

test "an intention is listed twice if any two of its periods share a day" with scenarios {
  intentions = intentions_field("2027-06-01", [
    `{"name": "Anna", "from": "2027-06-01", "until": "2027-06-30"}`,
    `"Peace"`,
    `{"name": "Anna", "from": "2027-10-01"}`,
    `{"name": "Anna", "from": "2027-06-30", "until": "2027-07-31"}`,
  ])
  expect_refusal(
    run_on(parish([intentions]), "sheet t.json 2027-06-01"),
    `the intention "Anna" is listed twice`,
  )
}

test "a plain name can't be listed again, but a backward period is named first" with scenarios {
  (again, message) = each(
    (`{"name": "anna", "from": "2027-09-01"}`, `the intention "anna" is listed twice`),
    (
      `"anna", {"name": "ANNA", "from": "2027-09-01", "until": "2027-08-31"}`,
      `"ANNA" ends before it begins`,
    ),
  )
  intentions = intentions_field("2027-06-01", [`"Anna"`, `"Peace"`, again])
  expect_refusal(run_on(parish([intentions]), "sheet t.json 2027-06-01"), message)
}
