// What the command prints of feasts.
import server/scenarios { CommandResult }
import ../main { run_on }
import ./files { feasts_field, parish, plain_ranks, st_luke, st_luke_raised, strict_ranks }

test "a feast that's transferred earlier displaces a lower one" with scenarios {
  feasts = feasts_field([
    `{"name": "Our Patron", "date": "June 24", "rank": "solemnity"}`,
    `{"name": "St John the Baptist", "date": "June 24", "rank": "solemnity", "on_collision": "transfer_earlier"}`,
    `{"name": "St Etheldreda", "date": "June 23", "rank": "memorial"}`,
  ])
  stdout = """
    Wednesday 23 June 2027
      - St John the Baptist is transferred from Thursday 24 June 2027, where it gave way to Our Patron (solemnity).
      - St Etheldreda (memorial) gives way to St John the Baptist, which ranks higher, and is omitted, since the day allows no mentions.
    Thursday 24 June 2027
      - St John the Baptist (solemnity) gives way to Our Patron, which has the same rank but is listed first, and is transferred to the previous open day, Wednesday 23 June 2027.

    """
  expect run_on(parish([feasts], ranks: strict_ranks), "moves t.json 2027")
    == CommandResult { stdout }
}

test "a feast with no open day within its limit is mentioned" with scenarios {
  feasts = feasts_field([
    `{"name": "St James", "date": "July 25", "rank": "feast"}`,
    `{"name": "St Anne", "date": "July 26", "rank": "feast"}`,
  ])
  stdout = """
    Sunday 25 July 2027
      Season:    Ordinary Time
      Day:       Sunday in Ordinary Time (Sunday)
      Mentioned: St James
      Evening:   Sunday in Ordinary Time
      - St James (feast) gives way to Sunday in Ordinary Time, which ranks higher, and is mentioned. It can't be transferred, since no day is open in the next 1 day.

    Monday 26 July 2027
      Season:    Ordinary Time
      Day:       St Anne (feast)
      Evening:   St Anne

    """
  expect run_on(parish([feasts], ranks: strict_ranks), "sheet t.json 2027-07-25 2027-07-26")
    == CommandResult { stdout }
}

test "a tie for an evening may go to the day that's coming" with scenarios {
  feasts = feasts_field([
    `{"name": "All Saints", "date": "November 1", "rank": "solemnity"}`,
    `{"name": "Our Dedication", "date": "November 2", "rank": "solemnity"}`,
  ])
  ranks =
    strict_ranks.replace(`"allows_mentions": false`, `"allows_mentions": false, "has_eve": true`)
  file = parish([`"evenings": "higher_or_tomorrow"`, feasts], ranks: ranks)
  stdout = """
    Monday 1 November 2027
      Season:    Ordinary Time
      Day:       All Saints (solemnity)
      Evening:   Eve of Our Dedication
      - The evening goes to the eve of Our Dedication (solemnity), since a tie goes to the day that's coming.

    """
  expect run_on(file, "sheet t.json 2027-11-01") == CommandResult { stdout }
}

test "a feast of February 29 falls on February 28 in a common year" with scenarios {
  feasts = feasts_field([`{"name": "St Oswald", "date": "February 29", "rank": "memorial"}`])
  stdout = """
    Sunday 28 February 2027
      Season:    Ordinary Time
      Day:       Sunday in Ordinary Time (Sunday)
      Mentioned: St Oswald
      Evening:   Sunday in Ordinary Time
      - St Oswald falls here, since 2027 has no February 29.
      - St Oswald (memorial) gives way to Sunday in Ordinary Time, which ranks higher, and is mentioned.

    """
  expect run_on(parish([feasts], ranks: strict_ranks), "sheet t.json 2027-02-28")
    == CommandResult { stdout }
}

test "feasts of one name with different rules are two feasts, even when they meet" with scenarios {
  feasts = feasts_field([st_luke, st_luke.replace("October 18", "Monday after October 17")])
  stdout = """
    Monday 18 October 2027
      Season:    Ordinary Time
      Day:       St Luke (feast)
      Evening:   St Luke
      - St Luke (feast) gives way to St Luke, which has the same rank but is listed first, and is transferred to the next open day, Tuesday 19 October 2027.

    Tuesday 19 October 2027
      Season:    Ordinary Time
      Day:       St Luke (feast)
      Evening:   St Luke
      - St Luke is transferred from Monday 18 October 2027, where it gave way to St Luke (feast).

    """
  expect run_on(parish([feasts], ranks: plain_ranks), "sheet t.json 2027-10-18 2027-10-19")
    == CommandResult { stdout }
}

test "a feast only exists within its dates, but may be transferred out of them" with scenarios {
  feasts = feasts_field([
    `{"name": "St Oswald", "date": "February 29", "rank": "memorial", "from": "2027-03-01"}`,
    `{"name": "Our Dedication", "date": "February 28", "rank": "feast", "until": "2027-02-28"}`,
    `{"name": "St David", "date": "March 1", "rank": "feast", "until": "2027-02-28"}`,
    `{"name": "St Chad", "date": "March 2", "rank": "memorial", "until": "2027-03-01"}`,
    `{"name": "St Chad", "date": "2 March", "rank": "feast", "from": "2027-03-02"}`,
  ])
  stdout = """
    Sunday 28 February 2027
      Season:    Ordinary Time
      Day:       Sunday in Ordinary Time (Sunday)
      Evening:   Sunday in Ordinary Time
      - Our Dedication (feast) gives way to Sunday in Ordinary Time, which ranks higher, and is transferred to the next open day, Monday 1 March 2027.

    Monday 1 March 2027
      Season:    Ordinary Time
      Day:       Our Dedication (feast)
      Evening:   Our Dedication
      - Our Dedication is transferred from Sunday 28 February 2027, where it gave way to Sunday in Ordinary Time (Sunday).

    Tuesday 2 March 2027
      Season:    Ordinary Time
      Day:       St Chad (feast)
      Evening:   St Chad

    """
  expect run_on(parish([feasts]), "sheet t.json 2027-02-28 2027-03-02") == CommandResult { stdout }
}

test "a feast with a full date falls just once, like any other" with scenarios {
  feasts = feasts_field([
    st_luke,
    `{"name": "The Bishop's Visit", "date": "2027-10-18", "rank": "solemnity"}`,
    `{"name": "The Bishop's Visit", "date": "2026-10-20", "rank": "solemnity"}`,
    `{"name": "Our Centenary", "date": "2040-10-19", "rank": "solemnity"}`,
  ])
  intentions = `"intentions": {"begin": "2027-10-16", "cycle": ["The sick", "Peace"]}`
  stdout = """
    Sunday 17 October 2027
      Season:    Ordinary Time
      Day:       Sunday in Ordinary Time (Sunday)
      Evening:   Eve of The Bishop's Visit
      - The evening goes to the eve of The Bishop's Visit (solemnity), which ranks higher.
      - This isn't an ordinary day, so "Peace" waits until Wednesday 20 October 2027.

    Monday 18 October 2027
      Season:    Ordinary Time
      Day:       The Bishop's Visit (solemnity)
      Evening:   The Bishop's Visit
      - St Luke (feast) gives way to The Bishop's Visit, which ranks higher, and is transferred to the next open day, Tuesday 19 October 2027.
      - This isn't an ordinary day, so "Peace" waits until Wednesday 20 October 2027.

    Tuesday 19 October 2027
      Season:    Ordinary Time
      Day:       St Luke (feast)
      Evening:   St Luke
      - St Luke is transferred from Monday 18 October 2027, where it gave way to The Bishop's Visit (solemnity).
      - This isn't an ordinary day, so "Peace" waits until Wednesday 20 October 2027.

    Wednesday 20 October 2027
      Season:    Ordinary Time
      Day:       Wednesday in Ordinary Time (weekday)
      Evening:   Wednesday in Ordinary Time
      Intention: Peace

    """
  expect run_on(parish([feasts, intentions]), "sheet t.json 2027-10-17 2027-10-20")
    == CommandResult { stdout }
}

test "a saint is raised for one year by leaving that year out of his periods" with scenarios {
  feasts = feasts_field([
    `{"name": "St Luke", "date": "October 18", "rank": "feast", "until": "2026-12-31"}`,
    st_luke_raised,
    `{"name": "St Luke", "date": "October 18", "rank": "feast", "from": "2028-01-01"}`,
  ])
  stdout = """
    Monday 18 October 2027
      Season:    Ordinary Time
      Day:       St Luke (solemnity)
      Evening:   St Luke

    Tuesday 19 October 2027
      Season:    Ordinary Time
      Day:       Tuesday in Ordinary Time (weekday)
      Evening:   Tuesday in Ordinary Time

    """
  expect run_on(parish([feasts]), "sheet t.json 2027-10-18 2027-10-19") == CommandResult { stdout }
}
