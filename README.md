# Feasts and Prayer Days

This program is for the leader of a prayer circle who prepares a daily sheet by her church's
calendar. You give it the dates of Easter, your seasons and feasts, and your rules for when two
collide. It decides what keeps each day and evening, and what is transferred, mentioned or omitted.
Then it fits your prayer intentions into the ordinary days, and explains every move. It's a library,
with a small command that drives it.

## Printing a daily sheet

In this folder, build the command and ask it for a date:

```sh
stet build
tmp/main sheet examples/western.json 2027-04-05
```

It prints that day's sheet:

```text
Monday 5 April 2027
  Season:    Eastertide
  Day:       The Annunciation (solemnity)
  Evening:   The Annunciation
  - The Annunciation is transferred from Thursday 25 March 2027, where it gave way to Maundy Thursday (holy day).
  - This isn't an ordinary day, so "Our parish" waits until Tuesday 6 April 2027.
```

It can also print a run of sheets, a line for each day of a church year, or that year's moves:

    tmp/main sheet examples/western.json 2027-03-21 2027-04-06
    tmp/main year examples/western.json 2027
    tmp/main moves examples/western.json 2027

It exits with 1 if the file has a mistake or doesn't cover the date, and with 2 if the command line
is wrong or the file can't be read.

## Describing your tradition

Copy [examples/western.json](examples/western.json), and edit it. It's an illustration, and not any
church's official calendar.

| Field | Meaning |
|-|-|
| `easter` | Easter for several years in a row. **Include the year before and the year after** those that you want. If an earlier one is needed too, you're asked for it. |
| `year_begins` | When the church year begins, or January 1 if it's left out. The year 2027 is the one that holds Easter 2027. |
| `ranks` | The ranks, highest first, with the fields below. |
| `seasons` | Each has a `name`, the date that it `begins`, and the ranks of its `sundays` and `weekdays`. It lasts until another begins. |
| `feasts` | Each has a `name`, a `date` and a `rank`, and may have its own `on_collision`. |
| `evenings` | Who keeps the evening before a day that has an eve: `higher_or_today` (the default), `higher_or_tomorrow` or `always_tomorrow`. The first two differ only in a tie. |
| `intentions` | The full date on which they `begin`, and their `cycle` of names, which runs on from year to year. This is optional. |

| A rank's field | Meaning | Default |
|-|-|-|
| `name` | What seasons and feasts call it. | |
| `on_collision` | What happens when it loses its date: `transfer_later`, `transfer_earlier`, `mention` or `omit`. | |
| `transfer_within_days` | How far it may be transferred, up to 365. | 365 |
| `blocks_transfers` | Nothing is transferred to a date on which it falls. | false |
| `allows_mentions` | Others may be mentioned on a day that it keeps. | true |
| `has_eve` | It begins on the evening before. | false |
| `is_ordinary` | A day that it keeps takes an intention. | false |

A yearly date is written in words, such as `March 25`, `25 March`, `Easter`, `46 days before Easter`,
`Sunday after January 6` or `4th Thursday on or after November 1`. Seasons and `year_begins` are
always yearly. A feast may instead have a full date, such as `2027-06-10`, and then falls just once.

**Check the dates that you type,** since these slips pass with no warning:
- Each Easter has to be a Sunday, 50 to 55 weeks after the one before, but it isn't computed. So
  2027-04-04 is accepted in place of 2027-03-28.
- A `begin` after the calendar's end is accepted, and no sheet then has an intention.

### How a day is decided

The highest rank keeps a date. In a tie, a feast comes before the season's day, and before any feast
that's listed after it. A transferred feast goes to the nearest *open* day in its direction: one
where everything ranks lower, nothing blocks transfers, and no other feast has been transferred.
Higher ranks choose first, and then earlier dates. What a feast displaces follows its own rule. A
feast with no open day is mentioned, if its date allows that.

The intention that's *due* is the next on the list after the last that was offered, or the first on
the list if none has been. An ordinary day offers it. On any other day it waits for its own next
turn, or misses its turn if it leaves the list first.

## Changing the list or the feasts

Make each change from a date, so that the past stays as it was. A yearly feast or an entry in the
cycle may have a `from`, an `until` or both. These are full dates, are inclusive, and may lie outside
the calendar. An intention is only *on the list* within them.

To add an intention, put it anywhere in the cycle with a `from`. To end one, give it an `until`, and
**leave its entry where it is.** To bring someone back, list her again, anywhere, with a `from`. None
of these changes which intention an earlier day offers.

```json
"cycle": [
  "The sick",
  {"name": "Anna", "from": "2027-06-01", "until": "2027-06-30"},
  "Peace",
  {"name": "Anna", "from": "2027-09-01"}
]
```

**A name has one place in the cycle: that of its entry with the earliest dates,** even if that ended
before `begin`. So in September, Anna still comes between The sick and Peace.

To change a feast's rank, end it and list it again, with periods that share no day. This raises a
saint for one year:

```json
{"name": "St Luke", "date": "October 18", "rank": "feast", "until": "2026-12-31"},
{"name": "St Luke", "date": "2027-10-18", "rank": "solemnity"},
{"name": "St Luke", "date": "October 18", "rank": "feast", "from": "2028-01-01"}
```

**A dated change can still alter earlier sheets in these ways:**
- An intention that was waiting may get another date, or miss its turn.
- A feast that comes, goes or changes its rank can change the evening before it.
- An earlier feast that's transferred past the date may get another day, or none.
- A feast that's transferred earlier can take an ordinary day before the date, or give one back, and
  that moves each turn after it.

### Beginning again

**An edit without a date can repeat an intention, or skip one,** and so can one whose date has passed.
Nothing is saved, and turns are counted afresh from `begin`. So before you change the seasons or the
ranks, or reorder the cycle or delete from it, begin again:

1. Choose a new `begin`, such as today. It can be any day from the old `begin` on.
2. Find the last intention that was offered before that day.
3. Turn the `cycle` round, keeping its order, so that it *ends* with that name's earliest entry: the
   one with the earliest dates. If none was offered, don't turn it.
4. Move `begin` to that day.

That changes no turn from that day on. Sheets for earlier dates then have no intention.

**Deleting a name's earliest entry can move its place,** even if that entry ended long ago, since its
next earliest then gives the place.

## Using the library

With `FEASTS` set to this folder's path, these commands make a project that uses it:

```sh
stet new parish tool empty
cd parish
stet add "$FEASTS" circle/feasts
cp "$FEASTS/examples/western.json" .
```

A program can only read the files that its package.stet allows. So in that file, replace
`may run nothing` with `may read western.json`. Then put this in src/main.stet, and run `stet run`:

```stet
import circle/feasts { Calendar, Tradition }
import io

fn main() {
  tradition = Tradition.from_json(io.read("western.json"))
  for day in Calendar(tradition).year(2027) {
    Console.print("{day.date} {day.principal.name}")
    for sentence in feasts.sentences(day) { Console.print("  {sentence}") }
  }
}
```

A `Tradition` is a plain record, so code can build one too. A `Calendar` also has `day(date)` and
`days(span)`, and each [`Day`](src/day.stet) holds all of its decisions as data.
[feasts.stet](feasts.stet) lists all that you can use.

## The finer rules

### Seasons that don't happen every year

A season may have a `begins_by`, which is a month and a day. A beginning that falls later in its
calendar year is skipped, with no sentence, and the season before runs on. At least one season has to
be without it. On the New Calendar, there's no Apostles' Fast after a late Easter:

```json
{"name": "Pascha", "begins": "Easter", "sundays": "Sunday", "weekdays": "weekday"},
{"name": "the Apostles' Fast", "begins": "57 days after Easter", "begins_by": "June 28", "sundays": "Sunday", "weekdays": "fast day"},
{"name": "Summer", "begins": "June 29", "sundays": "Sunday", "weekdays": "weekday"}
```

**Without `begins_by`, a season always begins, however late, and there's no warning.** Easter 2024
was May 5, so this fast would begin on July 1, after Summer had, and last until the next Pascha.

### Periods

A period that ends before it begins is refused, and so is a `from` or an `until` on a feast with a
full date. Outside its period a feast doesn't exist, though it may be transferred to a day there.
While the list is empty, no day has an intention, and afterward the round goes on from where it
stopped.

From `begin` on, a sheet says who joins the list and who leaves it. It speaks of her present period
alone, and spells her as that entry does. Turns before `begin` aren't known, so **"without having had
a turn" is only said of a period whose `from` is on or after `begin`.** Any other just "leaves the
list after today". In the library, `had_a_turn` is true if she was offered in that period, false if
the sheet says that she wasn't, and otherwise none.

### What counts as listed twice

A name may have any number of entries in the cycle, but two whose periods share a day are refused. A
plain name covers every day.

Two feasts with the same name and the same date are refused, whatever their ranks, unless their
periods share no day. `October 18` is the same date as `18 October`. A full date, in a year whose
Easter is given, is also refused if a yearly feast of that name falls on it within its period. A day
that the yearly one is transferred to doesn't count. But **yearly feasts with different rules stay
two feasts, even if they share a name and always meet,** as `Sunday before Easter` and
`7 days before Easter` do. One then gives way to the other, and may be kept on another day.

When names of feasts, intentions or ranks are compared, invisible characters (Unicode's
default-ignorable ones) are dropped first. Then any run of white space inside counts as one space,
and `’` as `'`. Case and surrounding space don't count, and nor does typing an accent apart from its
letter. **Other names that look alike stay two,** such as `Işık` and `IŞIK`. A sheet prints each name
as it's typed. Any name, even a season's, is refused if nothing is left of it, or if it holds a
control character (even a tab), U+2028 or U+2029.

## What's proved, and what's only tested

The proofs hold for every tradition, and for each `Day` that the library returns.

These are proved of feasts and seasons:
- Exactly one observance keeps each day. Nothing gives way to a lower rank, and a transferred feast
  never displaces one of equal rank.
- Each feast is on each of its dates, as the principal or with an outcome that's true. It's on no
  other date, unless it was transferred there. It's only omitted by its own rule, or because the day
  allows no mentions.
- Both ends of a transfer agree. A transfer stays within its limit, and only passes over days that
  block transfers or are kept by an equal or higher rank. A feast that should be transferred only
  goes without a day if all the days within its limit are like that.
- Each feast that gave way has a sentence that names it and the winner, and the day that it was
  transferred to has a sentence too. The sheet and the moves end with all of a day's sentences.
- An evening goes by your rule, between the principals that the two days really have, and its
  reason is true.
- A season never begins after its `begins_by`. If seasons share a name, that's proved of one of them.
- A date's `Day` is the same alone, in a run of days or in its year.

These are proved of intentions:
- From `begin` on, each ordinary day takes one unless the list is empty, and no other day does.
- The one that's due is the next on the list, by the names' places, and is spelled as in its entry
  for that day. No name is on the list twice on any day.
- From one turn of a name to its next, every other that was on the list for all the turns in that
  time has one, even across a break. Those turns are in the order of their places, if the first name
  was on the list for all of them too.
- One that waits is offered on the date that's given for it, and not before. Nobody goes ahead of it
  unless another name joins the list. One that misses its turn has an `until`, and isn't offered
  again in that period.
- `had_a_turn` is only false for a period whose `from` is on or after `begin`, and in which no day
  offers her.
- Adding, ending or bringing back an intention from a date changes no earlier day's offer, and
  beginning again changes no turn from that day on. Both are proved if the same days are still
  ordinary. That they stay so is only tested, and no other edit is covered.

It's also proved that no calendar is built if a feast is listed twice, or unless the Easters are
Sundays of years in a row, 50 to 55 weeks apart. The check on Easters is proved to pass any three or
more that are like that.

The proofs only speak of the days that the given Easters cover. Another Easter can still change a
very long transfer or wait, as [NOTES.md](NOTES.md) says.

These are only tested:
- The file is read correctly, a sound tradition is accepted, and nothing crashes. A test tries the
  real Western and Eastern Easters of every year from 0 to 9999.
- The other mistakes are refused, and each refusal gives the right reason.
- The right spellings count as one name. The proofs compare names just as the code does.
- Each church year has the right dates, and each day has the right season and seasonal rank.
- Ties go as described, both for a date and between feasts that wait for an open day.
- A feast is on its date just once for each time that it's listed.
- The right people join and leave the list.
- The command works, and prints the right words. That covers a sheet's labeled lines, the sentences
  about intentions and February 29, when a sentence asks for another Easter, and all other wording.

The tests compare every `Day` and every printed line of whole years with a separate, slow model, on
generated traditions. They also repeat transfers that really happened.

## Working on the code

Run `stet prove` for the proofs, and `stet test --scripts` for the tests. [NOTES.md](NOTES.md) has the
rules that must always hold, and a few that aren't given here. Only src/main.stet reads or prints.

| In src/ | Job |
|-|-|
| tradition, date_rule, feast_date, period, intention, observance | What you supply, and the checks on it |
| settlement, evening, roster, rotation | The rules, on numbered days. roster defines *entry*, *place* and *cursor*. |
| span, coverage, seasons, appointing, prayer_list | The years, seasons, feasts and intentions, on real dates |
| calendar, making_a_day, day | Building a `Calendar`, and reading a `Day` from it |
| explain, sheet, main | Sentences, layout and the command, which command/ tests by subject |
| promises/ | What's proved of the days that a calendar returns |
| terms, prayer_list_terms, rotation_terms, fairness | The terms and the steps that the claims use |
