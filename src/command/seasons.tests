// What the command prints of seasons.
import server/scenarios { CommandResult }
import ../main { run_on }
import ./files { apostles_fast, parish, plain_ranks }

test "a fast that would begin too late doesn't happen" with scenarios {
  easters = `"easter": ["2023-04-16", "2024-05-05", "2025-04-20"]`
  intentions = `"intentions": {"begin": "2024-06-29", "cycle": ["The sick", "Peace"]}`
  stdout = """
    Sunday 30 June 2024
      Season:    Summer
      Day:       Sunday in Summer (Sunday)
      Evening:   Sunday in Summer
      - This isn't an ordinary day, so "Peace" waits until Monday 1 July 2024.

    Monday 1 July 2024
      Season:    Summer
      Day:       Monday in Summer (weekday)
      Evening:   Monday in Summer
      Intention: Peace

    """
  expect run_on(
    parish([intentions], easters, plain_ranks, apostles_fast),
    "sheet t.json 2024-06-30 2024-07-01",
  ) == CommandResult { stdout }
}

test "a fast still begins on the last date that it may" with scenarios {
  easters = `"easter": ["2026-04-12", "2027-05-02", "2028-04-16"]`
  seasons = apostles_fast.replace("June 28", each("June 28", "28 June"))
  stdout = """
    Sunday 27 June 2027
      Season:    Pascha
      Day:       Sunday in Pascha (Sunday)
      Evening:   Sunday in Pascha

    Monday 28 June 2027
      Season:    the Apostles' Fast
      Day:       Monday in the Apostles' Fast (fast day)
      Evening:   Monday in the Apostles' Fast

    Tuesday 29 June 2027
      Season:    Summer
      Day:       Tuesday in Summer (weekday)
      Evening:   Tuesday in Summer

    """
  expect run_on(parish([], easters, plain_ranks, seasons), "sheet t.json 2027-06-27 2027-06-29")
    == CommandResult { stdout }
}
