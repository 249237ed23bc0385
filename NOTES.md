# Notes

## Rules that must always hold
1. Each date has exactly one principal observance.
2. A transferred feast never displaces one of equal or higher rank.
3. No feast disappears without a stated reason, and the reason is true.
4. Prayer intentions keep their order, and fall only on ordinary days.
5. No intention repeats until all have had a turn.
6. A date's sheet is the same whether I print it alone or with its year, and nothing is lost or
   started again at the turn of the year.
