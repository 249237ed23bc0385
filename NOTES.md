# Notes

## Open questions
- Does beginning again "on any day" include a day before the present `begin`? It's taken not to, and
  README.md's steps say so. The days that were added would take turns, and move each later one.
- If someone is due on a Sunday that ends her period, and her next begins on the Monday, should
  Sunday say that she "misses its turn"? It does, since sentences follow the present period's entry,
  though she keeps her place and is offered on the Monday.

## Rules that must always hold
1. Each date has exactly one principal observance.
2. A transferred feast never displaces one of equal or higher rank.
3. No feast disappears without a stated reason, and the reason is true. Outside its `from` and
   `until`, a feast doesn't exist.
4. Prayer intentions keep one order, whoever leaves and comes back: a name's place is that of its
   entry with the earliest dates. They fall only on ordinary days within their own dates.
5. Between two turns of an intention, every other that was on the list for each turn in that time has
   one, in order. Entries with one name are one intention.
6. A date's sheet is the same whether I print it alone or with its year, and nothing is lost or
   started again at the turn of the year.
7. Each date has exactly one season, and no season begins after its `begins_by`.
8. Real Western and Eastern Easters are never refused.
9. Adding an intention `from` a date, or ending one `until` a date, never changes which intention an
   earlier day offers.
10. No name is on the list twice on any day.
11. Beginning again by README.md's steps, on any day, changes no turn from that day on.
12. Nobody is said to have left without a turn if she had one in that period.

## Other rules
- Easters aren't checked against any way of computing them. Of the pairs that aren't 50 to 55 weeks
  apart, the earliest is named. One that isn't a Sunday, or a missing year, is named before any pair.
- All dates are Gregorian, in the years 0 to 9999. An Old Calendar church gives its civil dates.
  No yearly date is counted from an anchor outside those years.
- A yearly date counts less than 50 weeks from its anchor, so that it can't pass the next Easter.
- `year_begins` has to fall exactly once between each Easter and the next.
- February 29 means February 28 in a common year. The sheet says so for a feast of that date, if
  February 28 is within its `from` and `until`.
- If two seasons begin on the same date, the later in the list holds, unless it's skipped.
- The Easter before the first that's given is taken to be 50 to 55 weeks earlier. If the season in
  which the first year begins depends on which, that year isn't covered. That's the reason given
  for refusing the year, a date in it, or intentions that begin in it. A run of dates is refused for
  the first that isn't covered.
- A feast has one collision rule, whatever it loses to.
- A season's Sunday or weekday is never transferred. Where its rank says to, it's mentioned.
- Sundays aren't numbered. To name one, list it as a feast.
- If a feast finds no open day, but its limit reaches days that depend on an Easter that wasn't
  given, its sentence only speaks of the days that are covered, and asks for that Easter.
- A transferred feast takes its eve with it. One that's mentioned or omitted has no eve.
- A season's weekday that's omitted by its own rule is in the `Day`, but gets no sentence.
- A rank that's listed twice is refused. Seasons may share names, with each other or with feasts.
- A tab in a name is refused as a control character, and doesn't count as a space.
- A feast or an intention that's listed twice is named as it's typed in the first entry that shares
  a day with one listed before it. Two feasts with the same `date` are named before a full date on
  which a yearly feast falls. The name is then that of the first such entry with a full date.
- A full date is "in a year whose Easter is given" by its calendar year, whatever `year_begins` is.
- "Sunday after" and "1st Sunday after" are one rule, and so are "0 days after Easter" and "Easter".
  "0 days before" differs.
- An intention leaves and joins the list even if its two periods have no day between them.
- A feast or an intention that ends before it begins is refused for that, even if it's also listed
  twice or has a full date.
- An intention that's due, but gets no turn by December 31 of the last Easter's year, misses its turn
  if its `until` is no later than that. Otherwise it waits "beyond the end of the calendar".
- Intentions are refused if they begin before the first year that's covered, since their turns
  couldn't be counted, or if no rank is ordinary.
- A long transfer or wait is answered from the Easters that were given. So adding an Easter can
  change sheets that were already printed, but only where a transfer or an intention's wait comes
  from or reaches a day that depends on it: one before the first Easter that was given, after the
  last, or in a season that may have been counted from an earlier one.
