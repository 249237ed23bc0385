import ./calendar { Calendar }
import ./samples { on, small_tradition }

test "what a day leaves out isn't listed as mentioned" {
  tradition = small_tradition([
    ("A", "June 1", "great"),
    ("B", "June 1", "memorial"),
    ("C", "June 1", "weekday"),
    ("D", "June 1", "feast"),
  ])
  expected = """
    Tuesday 1 June 2027
      Season:    Ordinary Time
      Day:       A (great)
      Evening:   A
      - D (feast) gives way to A, which ranks higher, and is transferred to the next open day, Wednesday 2 June 2027.
      - B (memorial) gives way to A, which ranks higher, and is omitted, since the day allows no mentions.
      - C (weekday) gives way to A, which ranks higher, and is omitted, as its rule says.

    """
  expect daily(Calendar(tradition).day(on("2027-06-01"))) == expected
}
