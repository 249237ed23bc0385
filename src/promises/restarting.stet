// The promise that README.md's steps for moving `begin` change no turn from that day on.
// in_step.stet has its proof, and the terms `are_kept_alike` and `offer_alike`.
part of calendar

// Moves `begin`, and turns the cycle round by taking its first `cut` entries to the end.
pub spec data Restart { before: Intentions, after: Intentions, cut: Size }

spec fn Restart.new_entry(self, entry: Int) -> Int { steps(@cut, entry, @before.cycle.size) }

spec fn Restart.only_rotates_the_cycle(self) -> Bool {
  @cut <= @before.cycle.size
    and @after.cycle.size == @before.cycle.size
    and every entry, intention in @before.cycle { @after.cycle[@new_entry(entry)] == intention }
}

// The cycle now ends with the earliest entry of the last name that `past` offers, on its day
// `last`. If it offers none, the cycle isn't turned.
spec fn Restart.ends_with_last_offer(self, past: [Day], last: Size?) -> Bool {
  (every i in (last else -1) + 1..past.size { past[i].prayer is not some(:offered(_)) })
    and match last {
      some(day) => day < past.size and any intention in @before.cycle {
        offers(past[day], intention) and @cut == place_of(intention, @before.cycle) + 1
      }
      none => @cut == 0
    }
}

// These are the two calendars' days, each from its own `begin` to the same date.
spec fn Restart.has_days(self, before: Calendar, after: Calendar, were: [Day], are: [Day]) -> Bool {
  before.tradition.intentions == @before
    and after.tradition.intentions == @after
    and @only_rotates_the_cycle()
    and before.gives_run(were)
    and after.gives_run(are)
    and were[0].date == @before.begin
    and are[0].date == @after.begin
    and are.size <= were.size
    and every i, now in are { are_kept_alike(were[were.size - are.size + i], now) }
}

// Beginning again, on any day from the old `begin` on, never changes which intention that day or a
// later one offers, so long as the same days are ordinary from then on.
pub proof fn beginning_again_changes_no_turn(
  restart: Restart,
  before: Calendar,
  after: Calendar,
  were: [Day],
  are: [Day],
  last: Size?,
  day: Size,
) {
  require restart.has_days(before, after, were, are), day < are.size

  spec skipped = were.size - are.size

  require restart.ends_with_last_offer(were[..skipped], last)

  claim offer_alike(were[skipped + day], are[day])

  if before.prayer_list is some(old_list) and after.prayer_list is some(new_list) {
    days_from_begin_are_prayer_days(before, old_list, were)
    days_from_begin_are_prayer_days(after, new_list, are)
    if last is some(offered) {
      places_are_the_rosters(old_list)
      only_an_offer_moves_the_cursor(old_list, were[offered])
      the_cursor_is_kept(old_list, were, offered + 1, skipped)
    } else {
      the_cursor_is_kept(old_list, were, 0, skipped)
    }

    spec renumbering = Renumbering {
      before: old_list,
      after: new_list,
      cut: restart.cut,
      at: 0,
      added: 0,
    }

    a_run_stays_in_step(renumbering, were[skipped..], are, day)
  }
}
