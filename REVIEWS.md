# Reviews

## 2027-01-08, at 29b7470
One bug was found. Each input below is examples/western.json, with just the change that's given.

**What I tried,** through the built command and a caller of the library:
- 1,200 random traditions against a model written from README.md. Their seasons, principals,
  transfers, mentions and evenings agreed, but for 3 that asked for an earlier Easter and 2 that
  agreed once they had more Easters, as NOTES.md allows.
- 4,000 random lists that people leave and come back to. Turns were always fair, and the sentences
  were true. They only left the entries' places where keeping to those would have been unfair.
- Odd names and dates, misspelled and repeated fields, and files that were cut short or doubled.
- 9,999 Easters (1 s), 5,000 feasts of one rank (under 1 s), and 2,000 people with 5 periods each
  over 100 Easters (2 s).

### Bug: README.md's way to edit without a repeat gives repeats, once someone is out of her place
1. Set the intentions to this. From July 12, each round is The sick, Peace, Anna, Children,
   Prisoners, Travelers.

   ```json
   {"begin": "2027-07-05", "cycle": ["The sick", {"name": "Anna", "until": "2027-07-06"}, "Peace",
     "Children", "Prisoners", "Travelers", {"name": "Anna", "from": "2027-07-08"}]}
   ```
2. On 2027-09-03, do as README.md says to before a change of seasons or ranks. Anna is due, so move
   `begin` to that day, and put her last entry first in the cycle. Change nothing else.
3. Print the sheets from 2027-09-03 to 2027-09-09.

| | Sep 1 | Sep 2 | Sep 3 | Sep 4 | Sep 6 | Sep 7 | Sep 8 | Sep 9 |
|-|-|-|-|-|-|-|-|-|
| Right | The sick | Peace | Anna | Children | Prisoners | Travelers | The sick | Peace |
| Printed | The sick | Peace | Anna | **The sick** | **Peace** | Children | Prisoners | Travelers |

September 1 and 2 were printed before the edit. The sick and Peace repeat before Children, Prisoners
and Travelers have had a turn, with no warning. SPEC.md rules that out, and the owner asked that
README.md say how to avoid it. With Anna listed once, the same steps give the right row.

It goes wrong on each of the round's other days too. Done on September 4, when Children is due, it
offers Anna on the 3rd and the 8th, before The sick and Peace.

### For the owner to decide
I saw each of these. All but the first follow from a gap that README.md or NOTES.md names.
1. **After `begin` is moved, a sheet can say that someone had no turn when she had many.** Take
   `["The sick", {"name": "Anna", "from": "2027-06-01", "until": "2027-07-06"}, "Peace"]`, begun on
   2027-06-01, in which Anna has 9 turns. Begin it again on July 5 as README.md says. July 6 then has
   `"Anna" leaves the list after today, without having had a turn.` Should it say that of a period
   that began before `begin`?
2. **Someone who comes back can be passed over, and then leave with no turn.** Take `["The sick",
   {"name": "Anna", "until": "2027-07-06"}, "Peace", "Children", {"name": "Anna", "from":
   "2027-07-09", "until": "2027-07-13"}, "Prisoners", "Travelers"]`, begun on 2027-07-05. Her place
   comes up on July 9, but that sheet offers Prisoners and doesn't say why, though SPEC.md has every
   move explained. She leaves on the 13th without a turn.
3. **She can stay out of her new place for good** (the open question in NOTES.md), though the ticket
   says that she takes her turns there. In step 1 above, she's listed after Travelers, but still
   follows Peace in 2035. A long list makes this likely: with 80 names, being away for July and August
   was enough.
4. **Some slips pass with no warning.** Easter typed as 2027-04-04 is printed a week late. Palm Sunday
   listed again as `7 days before Easter` is also kept on 2027-04-05. Without `begins_by`, README.md's
   Apostles' Fast is still running on 2024-12-01. Earlier tickets accepted these.
5. **A feast that's listed again with a full date is kept twice.** Add St Luke on `2027-10-18` as a
   solemnity, to raise him for one year, and he's also kept on the 19th. An earlier ticket accepted it.
6. **Ending a feast that's transferred earlier moves an earlier turn.** Give the Birth of John the
   Baptist `"until": "2033-06-23"`, and that day now offers Our parish, which moves each later turn. An
   earlier ticket accepted it.
