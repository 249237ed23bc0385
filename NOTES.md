# Notes

## Rules that must always hold
1. Each date has exactly one principal observance.
2. A transferred feast never displaces one of equal or higher rank.
3. No feast disappears without a stated reason, and the reason is true. Outside its `from` and
   `until`, a feast doesn't exist.
4. Each date has exactly one season, and no season begins after its `begins_by`.
5. Real Western and Eastern Easters are never refused.
6. A date's sheet is the same whether it's printed alone or with its year, and nothing is lost or
   started again at the turn of the year.
7. Entries with one name are one intention, which is never on the list twice on any day. It has one
   place in the cycle, whoever leaves and comes back: that of its entry with the earliest dates.
8. Intentions fall only on ordinary days within their own dates. Between two turns of one, every
   other that was on the list for each turn in that time has one, in order.
9. Adding an intention `from` a date, or ending one `until` a date, never changes which intention an
   earlier day offers.
10. Beginning again by README.md's steps, on any day from the old `begin` on, changes no turn from
    that day on.
11. Nobody is said to have left without a turn if she had one in that period.

## Other rules

### Dates and years
- All dates are Gregorian, in the years 0 to 9999. An Old Calendar church gives its civil dates.
  No yearly date is counted from an anchor outside those years.
- A yearly date counts less than 50 weeks from its anchor, so that it can't pass the next Easter.
- "Sunday after" and "1st Sunday after" are one rule, and so are "0 days after Easter" and "Easter".
  "0 days before" differs.
- February 29 means February 28 in a common year. The sheet says so for a feast of that date, if
  February 28 is within its `from` and `until`.
- `year_begins` has to fall exactly once between each Easter and the next. But a feast's full date
  is "in a year whose Easter is given" by its calendar year, whatever `year_begins` is.

### Seasons and feasts
- Seasons may share names, with each other or with feasts. If two begin on the same date, the later
  in the list holds, unless it's skipped.
- A season's Sundays aren't numbered. To name one, list it as a feast.
- A season's Sunday or weekday is never transferred. Where its rank says to, it's mentioned. A
  weekday that's omitted by its own rule is in the `Day`, but gets no sentence.
- A feast has one collision rule, whatever it loses to. If it's transferred, it takes its eve with
  it, and if it's mentioned or omitted, it has no eve.

### Intentions
- Each period stands alone, even if no day lies between it and the next, so she leaves and joins
  the list again. Someone who is due on a Sunday that ends her period "misses its turn", even if her
  next period begins on the Monday.
- An intention that's due, but gets no turn by December 31 of the last Easter's year, misses its turn
  if its `until` is no later than that. Otherwise it waits "beyond the end of the calendar".
- Intentions are refused if no rank is ordinary, or if they begin before the first year that's
  covered, since their turns couldn't be counted. A `begin` after the calendar's end is accepted, and
  no sheet then has an intention.

### The ends of the calendar
- The Easter before the first that's given is taken to be 50 to 55 weeks earlier. If the season in
  which the first year begins depends on which, that year isn't covered. That's the reason given
  for refusing the year, a date in it, or intentions that begin in it. A run of dates is refused for
  the first that isn't covered.
- A long transfer or wait is answered from the Easters that were given. So adding an Easter can
  change sheets that were already printed, but only where a transfer or a wait comes from or reaches
  a day that depends on it: one before the first Easter that was given, after the last, or in a
  season that may have been counted from an earlier one. If a feast finds no open day, and its limit
  reaches such days, its sentence only speaks of the days that are covered, and asks for that Easter.

### Which mistake is named
- An Easter that isn't a Sunday, or a missing year, is named before any pair that isn't 50 to 55
  weeks apart. Of those pairs, the earliest is named.
- A feast or an intention that ends before it begins is refused for that, even if it's also listed
  twice or has a full date.
- A rank, a feast or an intention that's listed twice is refused, and is named as it's typed in the
  first entry that repeats an earlier one. Two feasts with the same `date` are named before a full
  date on which a yearly feast falls. The name is then that of the first such entry with a full date.
