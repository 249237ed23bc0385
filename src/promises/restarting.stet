// The promise about moving `begin`: README.md's steps change no turn from that day on.
part of calendar

// Moves `begin`, and turns the cycle round by taking its first `cut` entries to the end.
pub spec data Restart { before: Intentions, after: Intentions, cut: Size }

spec fn Restart.new_entry(self, entry: Int) -> Int { steps(@cut, entry, @before.cycle.size) }

spec fn Restart.only_turns_the_cycle(self) -> Bool {
  @cut <= @before.cycle.size
    and @after.cycle.size == @before.cycle.size
    and every entry, intention in @before.cycle { @after.cycle[@new_entry(entry)] == intention }
}

// The cycle now ends with the earliest entry of the last name that `past` offers, on its day
// `last`. If it offers none, the cycle isn't turned.
spec fn Restart.ends_with_last_offer(self, past: [Day], last: Size?) -> Bool {
  (every i in (last else -1) + 1..past.size { past[i].prayer is not some(:offered(_)) })
    and match last {
      some(day) => day < past.size and any intention in @before.cycle {
        offers(past[day], intention) and @cut == place_of(intention, @before.cycle) + 1
      }
      none => @cut == 0
    }
}

// These are the two calendars' days, each from its own `begin` to the same date.
spec fn Restart.has_days(self, before: Calendar, after: Calendar, were: [Day], are: [Day]) -> Bool {
  @leads(before, after)
    and before.gives_run(were)
    and after.gives_run(are)
    and were[0].date == @before.begin
    and are[0].date == @after.begin
    and are.size <= were.size
    and every i, now in are { are_kept_alike(were[were.size - are.size + i], now) }
}

spec fn Restart.leads(self, before: Calendar, after: Calendar) -> Bool {
  before.tradition.intentions == @before
    and after.tradition.intentions == @after
    and @only_turns_the_cycle()
}

// Beginning again, on any day from the old `begin` on, never changes which intention that day or a
// later one offers, so long as the same days are ordinary from then on.
pub proof fn beginning_again_changes_no_turn(
  restart: Restart,
  before: Calendar,
  after: Calendar,
  were: [Day],
  are: [Day],
  last: Size?,
  day: Size,
) {
  require restart.has_days(before, after, were, are), day < are.size

  spec skipped = were.size - are.size

  require restart.ends_with_last_offer(were[..skipped], last)

  claim offer_alike(were[skipped + day], are[day])

  if last is some(offered) {
    places_are_the_rosters(before, restart.before)
    only_an_offer_moves_the_cursor(before, restart.before, were[offered])
    the_cursor_is_kept(before, restart.before, were, offered + 1, skipped)
  } else {
    the_cursor_is_kept(before, restart.before, were, 0, skipped)
  }

  they_stay_in_step(restart, before, after, were, are, day)
  one_day_is_in_step(restart, before, after, were[skipped + day], are[day])
}

// Both calendars are where they were on the new `begin`, or have just offered the same name.
spec fn Restart.keeps_cursor(self, was: Int, now: Int) -> Bool {
  (was == @cut and now == 0) or (was > 0 and now - 1 == @new_entry(was - 1))
}

proof fn they_stay_in_step(
  restart: Restart,
  before: Calendar,
  after: Calendar,
  were: [Day],
  are: [Day],
  day: Size,
) {
  require restart.has_days(before, after, were, are), day < are.size

  spec skipped = were.size - are.size

  require before.cursor_before(were[skipped]) == restart.cut

  claim restart.keeps_cursor(
    before.cursor_before(were[skipped + day]),
    after.cursor_before(are[day]),
  )

  if day > 0 {
    they_stay_in_step(restart, before, after, were, are, day - 1)
    one_day_is_in_step(restart, before, after, were[skipped + day - 1], are[day - 1])
  }
}

proof fn one_day_is_in_step(
  restart: Restart,
  before: Calendar,
  after: Calendar,
  was: Day,
  now: Day,
) {
  require restart.leads(before, after), before.gives(was), after.gives(now)
  require are_kept_alike(was, now), was.prayer is not none, now.prayer is not none
  require restart.keeps_cursor(before.cursor_before(was), after.cursor_before(now))
  claim offer_alike(was, now)
  claim restart.keeps_cursor(before.cursor_after(was), after.cursor_after(now))

  intentions_fall_on_just_the_ordinary_days(before, was)
  intentions_fall_on_just_the_ordinary_days(after, now)
  no_entry_is_new(restart)
  an_offer_is_a_turn(before, restart.before, was)
  only_an_offer_moves_the_cursor(before, restart.before, was)
  only_an_offer_moves_the_cursor(after, restart.after, now)
  prove (was.prayer is some(:offered(_))) == (now.prayer is some(:offered(_)))
  if was.prayer is some(:offered(_)) {
    spec due = before.rota.turns[before.turns_before(was)].entry
    the_turn_is_due(before, restart.before, was, due)
    turning_keeps_the_next(restart, before, after, was, now, due)
    a_place_turns_with_the_cycle(restart, before, after, due)
    the_turn_is_due(after, restart.after, now, restart.new_entry(due))
  }
}

spec fn Restart.old_entry(self, entry: Int) -> Int {
  steps(@before.cycle.size - @cut, entry, @before.cycle.size)
}

proof fn no_entry_is_new(restart: Restart) {
  require restart.only_turns_the_cycle()
  claim every entry, intention in restart.after.cycle {
    restart.before.cycle[restart.old_entry(entry)] == intention
  }
}

proof fn turning_keeps_the_next(
  restart: Restart,
  before: Calendar,
  after: Calendar,
  was: Day,
  now: Day,
  due: Size,
) {
  require restart.leads(before, after), before.gives(was), after.gives(now), was.date == now.date
  require restart.keeps_cursor(before.cursor_before(was), after.cursor_before(now)),
    before.is_next(was, due)
  claim after.is_next(now, restart.new_entry(due))

  stays_are_the_list(before, restart.before, was)
  stays_are_the_list(after, restart.after, now)
  a_place_turns_with_the_cycle(restart, before, after, due)
  spec roster = after.rota.roster
  spec cursor = after.cursor_before(now)
  prove every other in 0..roster.stays.size {
    if roster.lists(other, after.settled.offset(now.date)) {
      roster.distance(cursor, restart.new_entry(due)) <= roster.distance(cursor, other)
    }
  } by {
    spec entry = restart.old_entry(other)
    prove restart.new_entry(entry) == other
    prove is_listed(restart.after.cycle[other], now)
    prove is_listed(restart.before.cycle[entry], was)
    prove before.rota.roster.lists(entry, before.settled.offset(was.date))
    a_place_turns_with_the_cycle(restart, before, after, entry)
  }
}

proof fn a_place_turns_with_the_cycle(
  restart: Restart,
  before: Calendar,
  after: Calendar,
  entry: Size,
) {
  require restart.leads(before, after), entry < restart.before.cycle.size

  spec was = before.rota.roster.place_of(entry)
  spec now = after.rota.roster.place_of(restart.new_entry(entry))
  claim now == restart.new_entry(was)

  spec other = restart.old_entry(now)
  prove restart.new_entry(other) == now
  prove every i in 0..restart.before.cycle.size {
    after.rota.roster.names[restart.new_entry(i)] == before.rota.roster.names[i]
  }

  prove after.rota.roster.stays[now].first <= after.rota.roster.stays[restart.new_entry(was)].first
  prove before.rota.roster.stays[other].first <= before.rota.roster.stays[was].first
}
