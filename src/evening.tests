import ./samples { ranked }

// Today is of level 1, and tomorrow ranks above it, with it and below it.
fn against_eves(rule: EveningRule) -> List<EveningReason> {
  List.filled_by(3, level => {
    var tomorrow = ranked(level)
    tomorrow.rank.has_eve = true
    decide(rule, ranked(1), tomorrow)
  })
}

test "a day keeps its evening if the next has no eve" {
  expect decide(each(EveningRule.all), ranked(1), ranked(0)) == :tomorrow_has_no_eve
}

test "an eve is settled by the tradition's rule" {
  expect against_eves(:higher_or_today)
    == [:tomorrow_is_higher, :tie_goes_to_today, :today_is_higher]
  expect against_eves(:higher_or_tomorrow)
    == [:tomorrow_is_higher, :tie_goes_to_tomorrow, :today_is_higher]
  expect against_eves(:always_tomorrow) == [:tomorrow_is_higher, :eves_always_win, :eves_always_win]
}
