# Reviews
Each review describes the program at its own commit. Both bugs have since been fixed, and the owner
has settled items 1, 2, 3 and 5 of the first review, and items 1 to 4 of the second.

## 2027-01-08, at 29b7470
One bug was found. Each input below is examples/western.json, with just the change that's given.

**What I tried,** through the built command and a caller of the library:
- 1,200 random traditions against a model written from README.md. Their seasons, principals,
  transfers, mentions and evenings agreed, but for 3 that asked for an earlier Easter and 2 that
  agreed once they had more Easters, as NOTES.md allows.
- 4,000 random lists that people leave and come back to. Turns were always fair, and the sentences
  were true. They only left the entries' places where keeping to those would have been unfair.
- Odd names and dates, misspelled and repeated fields, and files that were cut short or doubled.
- 9,999 Easters (1 s), 5,000 feasts of one rank (under 1 s), and 2,000 people with 5 periods each
  over 100 Easters (2 s).

### Bug: README.md's way to edit without a repeat gives repeats, once someone is out of her place
1. Set the intentions to this. From July 12, each round is The sick, Peace, Anna, Children,
   Prisoners, Travelers.

   ```json
   {"begin": "2027-07-05", "cycle": ["The sick", {"name": "Anna", "until": "2027-07-06"}, "Peace",
     "Children", "Prisoners", "Travelers", {"name": "Anna", "from": "2027-07-08"}]}
   ```
2. On 2027-09-03, do as README.md says to before a change of seasons or ranks. Anna is due, so move
   `begin` to that day, and put her last entry first in the cycle. Change nothing else.
3. Print the sheets from 2027-09-03 to 2027-09-09.

| | Sep 1 | Sep 2 | Sep 3 | Sep 4 | Sep 6 | Sep 7 | Sep 8 | Sep 9 |
|-|-|-|-|-|-|-|-|-|
| Right | The sick | Peace | Anna | Children | Prisoners | Travelers | The sick | Peace |
| Printed | The sick | Peace | Anna | **The sick** | **Peace** | Children | Prisoners | Travelers |

September 1 and 2 were printed before the edit. The sick and Peace repeat before Children, Prisoners
and Travelers have had a turn, with no warning. SPEC.md rules that out, and the owner asked that
README.md say how to avoid it. With Anna listed once, the same steps give the right row.

It goes wrong on each of the round's other days too. Done on September 4, when Children is due, it
offers Anna on the 3rd and the 8th, before The sick and Peace.

### For the owner to decide
I saw each of these. All but the first follow from a gap that README.md or NOTES.md names.
1. **After `begin` is moved, a sheet can say that someone had no turn when she had many.** Take
   `["The sick", {"name": "Anna", "from": "2027-06-01", "until": "2027-07-06"}, "Peace"]`, begun on
   2027-06-01, in which Anna has 9 turns. Begin it again on July 5 as README.md says. July 6 then has
   `"Anna" leaves the list after today, without having had a turn.` Should it say that of a period
   that began before `begin`?
2. **Someone who comes back can be passed over, and then leave with no turn.** Take `["The sick",
   {"name": "Anna", "until": "2027-07-06"}, "Peace", "Children", {"name": "Anna", "from":
   "2027-07-09", "until": "2027-07-13"}, "Prisoners", "Travelers"]`, begun on 2027-07-05. Her place
   comes up on July 9, but that sheet offers Prisoners and doesn't say why, though SPEC.md has every
   move explained. She leaves on the 13th without a turn.
3. **She can stay out of her new place for good** (the open question in NOTES.md), though the ticket
   says that she takes her turns there. In step 1 above, she's listed after Travelers, but still
   follows Peace in 2035. A long list makes this likely: with 80 names, being away for July and August
   was enough.
4. **Some slips pass with no warning.** Easter typed as 2027-04-04 is printed a week late. Palm Sunday
   listed again as `7 days before Easter` is also kept on 2027-04-05. Without `begins_by`, README.md's
   Apostles' Fast is still running on 2024-12-01. Earlier tickets accepted these.
5. **A feast that's listed again with a full date is kept twice.** Add St Luke on `2027-10-18` as a
   solemnity, to raise him for one year, and he's also kept on the 19th. An earlier ticket accepted it.
6. **Ending a feast that's transferred earlier moves an earlier turn.** Give the Birth of John the
   Baptist `"until": "2033-06-23"`, and that day now offers Our parish, which moves each later turn. An
   earlier ticket accepted it.

## 2027-01-08, second review, at fd76572
One more bug was found, and the one above is still there. Each input below is examples/western.json,
with just the change that's given.

**What I tried,** looking where the first review didn't:
- README.md's advice for keeping a place, on 2,000 random lists, against a model with one place for
  each name. With each new entry just before the old, all agreed. With it just after, 35 didn't, and
  each of those offered someone twice running. That's the bug.
- README.md's steps for moving `begin`, on 2,000 lists that nobody comes back to. On an ordinary day
  they never changed a turn. On other days they did so 16 times: see item 2.
- 1,500 dated changes to feasts. Earlier sheets only changed in their waits, eves and transfers,
  unless a feast was transferred earlier.
- 3,000 random sets of seasons and date rules, in years from 1 to 9998, with three Easters and with
  up to seven. The year was the same whenever both were accepted, and each refusal was one that
  NOTES.md gives. The example's moves, without intentions, were the same for each of 200 years.
- Unicode in dates and names, wrong shapes of entry, other encodings, a link, a pipe and a full disk.
  The library wrote a tradition of 2,200 feasts as JSON, and read it back unchanged.
- 3,000 names that are all listed again in another order (under 1 s), and 300 that are shuffled and
  listed again each week for nine years (141,000 entries, 21 s).

### Bug: after a break in the list, README.md's way to keep a place offers an intention twice running
The circle stops for August. Each intention is listed again from September 1, as README.md says: "To
keep her old one, put the new entry next to the old." Set the intentions to this, and run `year` 2027.

```json
{"begin": "2027-07-30", "cycle": [
  {"name": "The sick", "until": "2027-07-31"}, {"name": "The sick", "from": "2027-09-01"},
  {"name": "Peace", "until": "2027-07-31"}, {"name": "Peace", "from": "2027-09-01"},
  {"name": "Children", "until": "2027-07-31"}, {"name": "Children", "from": "2027-09-01"}]}
```

| | Jul 30 | Jul 31 | August | Sep 1 | Sep 2 | Sep 3 |
|-|-|-|-|-|-|-|
| Right | The sick | Peace | none | Children | The sick | Peace |
| Printed | The sick | Peace | none | **Peace** | Children | The sick |

Peace has two turns running before Children has had any, with no warning, though the two are on the
list on just the same days. SPEC.md says that none repeats until all have had a turn. README.md says
so too, and that the place in the cycle is kept while the list is empty. NOTES.md's rule 5, which
is what's proved, doesn't rule this out, since nobody was on the list through August.

Swapping Peace's two entries gives the right row, though both orders are "next to the old". The
example's own seven names repeat in the same way, even after a break of one day (2027-07-08).

### For the owner to decide
I saw each of these.
1. **After a break, names that are listed again at the end start again from the top.** Put the bug's
   three September entries after the July ones. September then offers The sick and Peace again before
   Children has had a turn. Those are their entries' places, as the ticket asks, but SPEC.md has none
   repeat. Should a round that was cut short be finished first?
2. **Moving `begin` on a day that isn't ordinary can cost a newcomer her only turn.** Take `["The
   sick", "Peace", {"name": "Anna", "from": "2027-07-12", "until": "2027-07-14"}, "Children",
   "Travelers"]`, begun on 2027-07-05, which offers Anna on July 12. Follow README.md's steps on
   Sunday the 11th, when Children is due. Anna then leaves without a turn. README.md says that those
   steps aren't proved fair, but only warns of people who came back.
3. **Reordering the list from a date does nothing, with no warning.** End the example's seven names
   on 2027-07-31, and list them again alphabetically from August 1. They still have their old order in
   2035. This is the open question in NOTES.md, for the whole list at once.
4. **Names that look the same can count as two.** Paste St Luke's line again with a no-break space
   after "St", as a web page might give. "St Luke (feast) gives way to St Luke" on 2027-10-18, and he's
   kept again on the 19th. The cycle likewise takes both `O'Neil` and `O’Neil`, `Anna B` with one
   space and with two, and the Turkish `Işık` and `IŞIK`.
5. **A `begin` after the calendar's end passes with no warning.** With 2072-06-01 typed for
   2027-06-01, the sheets just have no intentions. One before the calendar is refused.
