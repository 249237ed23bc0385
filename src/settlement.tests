import ./samples { ranked }

// Each day has these feasts, and a weekday of level 9.
fn settle(days: List<List<Observance>>) -> Settlement {
  Settlement(
    days.map(feasts => Appointed(feasts.map(feast => Frozen.of(feast)), Frozen.of(ranked(9))))
  )
}

fn Settlement.fates(self, day: Size) -> List<Fate> {
  List.filled_by(@days[day].observances.size, position => @fate(Place { day, position }))
}

test "a day with no feast is kept by its season" { expect settle([[]]).fates(0) == [:kept] }

test "the highest rank keeps the day, and each of the others follows its own rule" {
  settled = settle([[ranked(3, :mention), ranked(2), ranked(1)]])
  expect settled.at(settled.principal(0)).level == 1
  expect settled.fates(0)
    == [:kept, :omitted(:by_its_own_rule), :mentioned, :omitted(:by_its_own_rule)]
}

test "a tie goes to the first feast listed, and the season comes last" {
  settled = settle([[ranked(9), ranked(9, :mention)]])
  expect settled.fates(0) == [:kept, :mentioned, :omitted(:by_its_own_rule)]
}

test "a day may allow no mentions" {
  var great = ranked(0)
  great.rank.allows_mentions = false
  expect settle([[great, ranked(1, :mention)]]).fates(0)[1] == :omitted(:no_mentions_allowed)
}
