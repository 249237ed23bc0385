import ./observance { Remedy }
import ./samples { ranked }

// Each day has these feasts, and a weekday of level 9.
fn settle(days: List<List<Observance>>) -> Settlement {
  Settlement(
    days.map(feasts => Appointed(feasts.map(feast => Frozen.of(feast)), Frozen.of(ranked(9))))
  )
}

fn Settlement.fates(self, day: Size) -> List<Fate> {
  List.filled_by(@days[day].observances.size, position => @fate(Slot { day, position }))
}

test "a day with no feast is kept by its season" { expect settle([[]]).fates(0) == [:kept] }

test "the highest rank keeps the day, and each of the others follows its own rule" {
  settled = settle([[ranked(3, :mention), ranked(2), ranked(1)]])
  expect settled.at(settled.principal(0)).level == 1
  expect settled.fates(0)
    == [:kept, :omitted(:by_its_own_rule), :mentioned, :omitted(:by_its_own_rule)]
}

test "a tie goes to the first feast listed, and the season comes last" {
  settled = settle([[ranked(9), ranked(9, :mention)]])
  expect settled.fates(0) == [:kept, :mentioned, :omitted(:by_its_own_rule)]
}

test "a day may allow no mentions" {
  var great = ranked(0)
  great.rank.allows_mentions = false
  expect settle([[great, ranked(1, :mention)]]).fates(0)[1] == :omitted(:no_mentions_allowed)
}

test "a transfer passes over equal and higher ranks, and displaces a lower one" {
  settled = settle([
    [ranked(0), ranked(1, :transfer_later)],
    [ranked(0)],
    [ranked(1)],
    [ranked(2, :mention)],
  ])
  expect settled.fates(0)[1] == :transferred(3)
  expect settled.principal(3) == Slot { day: 0, position: 1 }
  expect settled.fates(3)[0] == :mentioned
}

test "a displaced feast is transferred in its turn" {
  settled = settle([[], [ranked(2, :transfer_earlier)], [ranked(0), ranked(1, :transfer_earlier)]])
  expect settled.fates(2)[1] == :transferred(1)
  expect settled.fates(1)[0] == :transferred(0)
}

test "waiting feasts go by rank, and then by date" {
  settled = settle([
    [ranked(0), ranked(2, :transfer_later)],
    [ranked(0), ranked(2, :transfer_later)],
    [ranked(0), ranked(1, :transfer_later)],
    [],
    [],
    [],
  ])
  expect [0, 1, 2].map(day => settled.fates(day)[1])
    == [:transferred(4), :transferred(5), :transferred(3)]
}

test "a rank blocks transfers even when it doesn't keep its own day" {
  var sunday = ranked(3)
  sunday.rank.blocks_transfers = true
  settled = settle([[ranked(0), ranked(1, :transfer_later)], [ranked(2), sunday], []])
  expect settled.fates(0)[1] == :transferred(2)
}

test "a feast with no open day within its limit is mentioned" {
  (limit, expected) = each((1, Fate.mentioned), (2, Fate.transferred(2)))
  var feast = ranked(1, :transfer_later)
  feast.rank.transfer_within_days = limit
  expect settle([[ranked(0), feast], [ranked(0)], []]).fates(0)[1] == expected
}

test "a transfer doesn't leave the calendar" {
  remedy = each(Remedy.transfer_later, Remedy.transfer_earlier)
  expect settle([[ranked(0), ranked(1, remedy)]]).fates(0)[1] == :mentioned
}
