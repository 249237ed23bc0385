# Feasts and Prayer Days

A library that builds a church's year from its fixed and movable observances, with a small command
that drives it. You supply the dates of Easter, the seasons, the feasts, their ranks and the rules
for collisions. It decides what keeps each day and evening, and what is transferred, mentioned or
omitted. Then it fits your prayer intentions into the ordinary days, and explains every move.

## The command

    stet build                                                   # writes tmp/main
    tmp/main sheet examples/western.json 2027-04-05              # one daily sheet
    tmp/main sheet examples/western.json 2027-03-21 2027-04-06   # a run of them
    tmp/main year examples/western.json 2027                     # a line for each day
    tmp/main moves examples/western.json 2027                    # every move, and why

```text
Monday 5 April 2027
  Season:    Eastertide
  Day:       The Annunciation (solemnity)
  Evening:   The Annunciation
  - The Annunciation is transferred from Thursday 25 March 2027, where it gave way to Maundy Thursday (holy day).
  - This isn't an ordinary day, so "Our parish" waits until Tuesday 6 April 2027.
```

It exits with 1 if the tradition has a mistake or doesn't cover the date, and with 2 for a wrong
command line or a file that can't be read.

## Describing a tradition

Start from [examples/western.json](examples/western.json). It's an illustration, and not any
church's official calendar.

| Field | Meaning |
|-|-|
| `easter` | Easter for several years in a row. **Include the year before and the year after** those that you want, since seasons, transfers and eves cross from one year to the next. If the first year's season depends on one before those, you're asked for it. |
| `year_begins` | When the church year begins, or January 1 if it's left out. The year 2027 is the one that holds Easter 2027. |
| `ranks` | The ranks, highest first. See below. |
| `seasons` | Each has a `name`, the date that it `begins`, and the ranks of its `sundays` and `weekdays`. It lasts until another begins. It may have a `begins_by`: see below. |
| `feasts` | Each has a `name`, a `date` and a `rank`, and may have its own `on_collision`, a `from` and an `until`. The `date` is yearly, or a full date. |
| `evenings` | Who keeps the evening before a day that has an eve: `higher_or_today` (the default), `higher_or_tomorrow` or `always_tomorrow`. The first two differ only in a tie. |
| `intentions` | The date on which they `begin`, and their `cycle`, which runs on from year to year. An entry is a name, or has a `name` and may have `from` and `until`. This is optional. |

Each Easter has to be a Sunday, 50 to 55 weeks after the one before, as real ones always are. **A
smaller slip can still pass,** such as 2027-04-04 for 2027-03-28, so check the dates that you type.

A yearly date is written in words: `March 25`, `25 March`, `Easter`, `46 days before Easter`,
`Sunday after January 6`, `4th Sunday before December 25` or `4th Thursday on or after November 1`.

Wherever names of feasts, intentions or ranks are compared, invisible characters (Unicode's
default-ignorable ones) are dropped first. Then any run of white space inside counts as one space,
and `’` as `'`. Case and surrounding space don't count, and nor does typing an accent apart from its
letter. **Other names that look alike stay two,** such as `Işık` and `IŞIK`. A sheet prints each name
as it's typed. Any name, even a season's, is refused if nothing is left of it, or if it holds a
control character, U+2028 or U+2029.

Two feasts with the same name and the same date are refused, whatever their ranks, unless their
periods share no day. `October 18` is the same date as `18 October`. A feast with a full date, in a
year whose Easter is given, is also refused if a yearly feast of that name falls on that date within
its period. A day that the yearly one is transferred to doesn't count. But **yearly feasts with
different rules stay two feasts, even if they share a name and always meet,** as
`Sunday before Easter` and `7 days before Easter` do. One then gives way to the other, and may be
kept on another day.

Some seasons don't happen every year. On the New Calendar, the Apostles' Fast runs from 57 days after
Easter until June 29, so after a late Easter there's none:

```json
{"name": "Pascha", "begins": "Easter", "sundays": "Sunday", "weekdays": "weekday"},
{"name": "the Apostles' Fast", "begins": "57 days after Easter", "begins_by": "June 28", "sundays": "Sunday", "weekdays": "fast day"},
{"name": "Summer", "begins": "June 29", "sundays": "Sunday", "weekdays": "weekday"}
```

`begins_by` is a month and a day, such as `June 28` or `28 June`, and no other form of date. The
season still begins on that very date. A beginning that falls later in its calendar year is skipped,
with no sentence, and whichever season was running runs on. At least one season has to be without it.

**Without `begins_by`, a season always begins, however late, and there's no warning.** Easter 2024
was May 5, so this fast would begin on July 1, after Summer had, and last until the next Pascha.

| A rank's field | Meaning | Default |
|-|-|-|
| `name` | What seasons and feasts call it. | |
| `on_collision` | What happens when it loses its date: `transfer_later`, `transfer_earlier`, `mention` or `omit`. | |
| `transfer_within_days` | How far it may be transferred, up to 365. | 365 |
| `blocks_transfers` | Nothing is transferred to a date on which it falls. | false |
| `allows_mentions` | Others may be mentioned on a day that it keeps. | true |
| `has_eve` | It begins on the evening before. | false |
| `is_ordinary` | A day that it keeps takes an intention. | false |

The highest rank keeps a date. In a tie, a feast comes before the season's day, and before any feast
that's listed after it. A transferred feast goes to the nearest *open* day in its direction: one
where everything ranks lower, nothing blocks transfers, and no other feast has been transferred.
Higher ranks choose first, and then earlier dates. What a feast displaces follows its own rule, and
may be transferred in its turn. A feast with no open day is mentioned, if its date allows that.

## Changing the list or the feasts

Make each change from a date, so that the past stays as it was. A feast or an intention may have
`from` and `until`. Each is an optional full date, is inclusive, and may lie outside the calendar.
One that ends before it begins is refused.

```json
"cycle": ["The sick", {"name": "Travelers", "until": "2027-06-02"}, {"name": "Anna", "from": "2027-06-01"}]
```

To add an intention, put it anywhere in the cycle with a `from`. To end one, give it an `until`, and
**leave its entry where it is.** Neither changes which intention an earlier day offers.

An intention is *on the list* within its dates. The one that's *due* is the next on the list after the
last that was offered, or the first on the list if none has been. An ordinary day offers it. On any
other day it waits for its own next turn, or misses its turn if it leaves the list first. While the
list is empty, no day has an intention, and the place in the cycle is kept. From `begin` on, a sheet
also says who joins the list, who leaves it, and if they leave without having had a turn.

Turns before `begin` aren't known, so **"without having had a turn" is only said of a period whose
`from` is on or after `begin`.** Any other, including one with no `from`, just "leaves the list after
today", even if it really had none.

```json
{"name": "St Chad", "date": "March 2", "rank": "memorial", "until": "2027-12-31"},
{"name": "St Chad", "date": "March 2", "rank": "feast", "from": "2028-01-01"},
{"name": "The Bishop's Visit", "date": "2027-06-10", "rank": "solemnity"}
```

To change a feast's rank, end it and list it again, with periods that share no day. Outside its period
a feast doesn't exist, though it may still be transferred to a day there. A feast with a full date
falls just once, and can't have `from` or `until`. Seasons and `year_begins` are always yearly.

To raise a saint for one year, end his yearly entry before that year, give that year's full date the
higher rank, and list him again from the year after:

```json
{"name": "St Luke", "date": "October 18", "rank": "feast", "until": "2026-12-31"},
{"name": "St Luke", "date": "2027-10-18", "rank": "solemnity"},
{"name": "St Luke", "date": "October 18", "rank": "feast", "from": "2028-01-01"}
```

**These can still change on earlier sheets:**
- Waits. An intention that was waiting may get another date, or miss its turn.
- Eves. A feast that comes, goes or changes its rank can change the evening before it.
- Transfers. An earlier feast that's transferred past the date may get another day, or none.
- Turns, after a feast that's transferred earlier. It can take an ordinary day before the date, or
  give one back, and that moves each turn after it.

**An edit without a date can repeat an intention, or skip one,** and so can one whose date has passed.
Nothing is saved, and turns are counted afresh from `begin`. So before you change the seasons or the
ranks, or reorder the cycle or delete from it, begin again:

1. Choose a new `begin`, such as today. It can be any day that isn't before the old one.
2. Find the last intention that was offered before that day.
3. Turn the `cycle` round, keeping its order, so that it *ends* with that name's earliest entry: the
   one with the earliest dates. If none was offered, don't turn it.
4. Move `begin` to that day.

That changes no turn from that day on. Sheets for earlier dates then have no intention.

**Deleting a name's earliest entry can move its place,** even if that entry ended long ago, since its
next earliest then gives the place.

### Bringing someone back

Leave her old entry as it is, and list her again under her own name, with a `from`:

```json
"cycle": [
  "The sick",
  {"name": "Anna", "from": "2027-06-01", "until": "2027-06-30"},
  "Peace",
  {"name": "Anna", "from": "2027-09-01"}
]
```

Entries with one name are one intention, even if they type it differently. There may be any number,
anywhere in the cycle, but two whose periods share a day are refused. A plain name covers every day.

**A name has one place in the cycle: that of its entry with the earliest dates,** even if that ended
before `begin`. So in September, Anna still comes between The sick and Peace. Listing names again
doesn't reorder them, and after a break the round goes on from where it stopped.

In each period she's printed as that period's entry spells her. The sentences speak of that period
alone: she joins and leaves each time, and can miss her turn, or leave without having had one,
whatever she has in another.

## The library

In your own project, run `stet add DIR circle/feasts`, where DIR is this folder.

```stet
import circle/feasts { Calendar, Tradition }
import io

fn main() {
  tradition = Tradition.from_json(io.read("western.json"))
  for day in Calendar(tradition).year(2027) {
    Console.print("{day.date} {day.principal.name}")
    for sentence in feasts.sentences(day) { Console.print("  {sentence}") }
  }
}
```

A `Tradition` is a plain record, so code can build one too. A `Calendar` also has `day(date)` and
`days(span)`, and each `Day` holds all of its decisions as data. A feast's `date` is `:yearly(rule)`
or `:once(date)`, and a cycle is a list of `Intention`. A day's `prayer` is `:offered`, `:waits`,
`:misses` or `:list_is_empty`, and its `list_changes` say who joins and who leaves. `had_a_turn` is
true for one who was offered in that period, from `begin` on. Otherwise it's false if the period's
`from` is on or after `begin`, and none (not known) if it isn't. [feasts.stet](feasts.stet) lists all
that you can use. Only src/main.stet reads or prints.

| In src/ | Job |
|-|-|
| tradition, date_rule, feast_date, period, intention, observance | What you supply, and the checks on it |
| settlement, evening, roster, rotation | The rules for days, evenings and intentions |
| calendar, appointing | Applies those rules to dates |
| promises, editing, restarting | What's proved of a calendar's days, of an edit to the list, and of beginning again |
| terms, turn_lemmas, rotation_terms, fairness | The terms and the steps that those claims use |
| explain, sheet | Sentences and layout |

## What's proved, and what's tested

These are proved for every tradition, of each `Day` that `day`, `days` or `year` returns:
- Exactly one observance keeps each day. Nothing gives way to a lower rank, and a transferred feast
  never displaces one of equal rank.
- A season never begins after its `begins_by`. If seasons share a name, that's proved of one of them.
- Each of the tradition's feasts is on its full date, or on each date within its period that its rule
  gives, as the principal or with an outcome that's true. It's on no other date, unless it was
  transferred there. It's only omitted by its own rule, or because the day allows no mentions.
- Both ends of a transfer agree on the feast, the two dates and what it gave way to.
- A transfer stays within its limit, and only passes over days that block transfers or are kept by
  an equal or higher rank. A feast that should be transferred only goes without a day if all the
  days within its limit are like that.
- An evening goes by the tradition's rule, between the principals that the two days really have,
  and its reason is true.
- From the date that the intentions begin, each ordinary day takes one unless the list is empty, and
  no other day does.
- The one that's due is the next on the list after the last that was offered, or the first on the list
  if none has been. That goes by the places of the names' earliest entries, whoever has come back.
- No name is on the list twice on any day. The one that's due is spelled as in its entry for that day.
- From one turn of a name to its next, every other that was on the list for all the turns in that
  time has one, even across a break or from one entry to another. Those turns are in the order of
  their places, if the first name was on the list for all of them too.
- An intention that waits is offered on the date that's given for it, and not before. Nobody goes
  ahead of it unless another name joins the list. One that misses its turn has an `until`, and isn't
  offered again in that period.
- `had_a_turn` is only false for a period whose `from` is on or after `begin`, and in which no day
  offers her. The sentence that's made from it is only tested.
- Adding an intention or bringing one back `from` a date, or ending one `until` a date, never changes
  which intention an earlier day offers, if the same days are still ordinary. That such an edit
  leaves the same days ordinary is only tested.
- Beginning again by the steps above changes no turn from that day on, if the same days are still
  ordinary. That the steps leave them so is only tested.
- A date's `Day` is the same alone, in a run of days or in its year.
- Each feast that gave way has a sentence that names it and the winner. If it was transferred, the day
  that it went to has a sentence too. The daily sheet and the moves end with all of a day's sentences.

Where the proofs stop:
- They start from a `Tradition` record, and cover the answers that are returned. They don't say that
  a sound tradition is accepted, or that nothing crashes.
- The only edits that they cover are adding, ending or bringing back an intention from a date, and
  beginning again. They don't cover reordering the cycle or deleting from it afterward.
- They compare names just as the code does. Which spellings count as one name is only tested.
- They speak of the days that the calendar covers, as worked out from the Easters that were given.
  Another Easter can still change a very long transfer or wait, as NOTES.md says.
- A feast is proved to be on each of its dates, but not to be there just once for each time that
  it's listed.
- The list of mentions is proved to hold just what's mentioned, but printing that list and the
  sheet's other labeled lines isn't proved, and nor is the rest of a sentence's wording.

A tradition is checked for mistakes each time that a calendar is built. It's proved that no calendar
is built if two feasts have the same name, the same `date` and periods that share a day, or if a
yearly feast falls on the full date of another of its name, in a year whose Easter is given. Nor is
one built unless the Easters are Sundays of years in a row, 50 to 55 weeks apart. The check on
Easters is also proved to pass any three or more that are like that. A test gives it the real Western
and Eastern Easters of every year from 0 to 9999.

These are only tested: most of what the proofs leave out above, reading a tradition, where a church
year begins and ends, which season each day has and its rank, ties, which of two waiting feasts of
one rank chooses first, when a sentence asks for another Easter, the reason that's given for a
refusal, the other checks on `from` and `until`, who joins and leaves the list, the sentences about
intentions, the note on February 29, and the command. The tests compare every `Day` and every printed
line of whole years with a separate model. Its traditions vary in their Easters (Western and
Eastern), the start of the year, the date rules, a season's `begins_by`, the ranks, the intentions,
the dates of feasts and intentions, and who comes back. Other tests try odd Easters, seasons and
spellings, and repeat transfers that really happened.
