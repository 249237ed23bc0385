// The promise that editing the list from a date leaves the past alone. in_step.stet has its proof,
// and the terms `are_kept_alike` and `offer_alike`.
part of calendar

// An edit of the cycle, which inserts `added` entries before the entry `at`. That may be none.
pub spec data CycleEdit { before: Intentions, after: Intentions, at: Size, added: Size }

spec fn CycleEdit.new_entry(self, entry: Int) -> Int {
  if entry < @at { entry } else { entry + @added }
}

// Each new entry has a `from` after this date. The others only differ in their `until`, and
// don't end before this date if they do.
spec fn CycleEdit.takes_effect_after(self, date: Date) -> Bool {
  @after.begin == @before.begin
    and @at <= @before.cycle.size
    and @after.cycle.size == @before.cycle.size + @added
    and (every entry in @at..@at + @added {
      @after.cycle[entry].from is some(from) and time.days_between(date, from) > 0
    })
    and every entry, was in @before.cycle {
      now = @after.cycle[@new_entry(entry)]
      now.name == was.name
        and now.from == was.from
        and (now.until == was.until
          or (is_within(date, none, was.until) and is_within(date, none, now.until)))
    }
}

// These are the two calendars' days, from when the intentions begin to a date before the edit.
spec fn are_days_before(
  change: CycleEdit,
  before: Calendar,
  after: Calendar,
  were: [Day],
  are: [Day],
) -> Bool {
  before.tradition.intentions == change.before
    and after.tradition.intentions == change.after
    and before.gives_run(were)
    and after.gives_run(are)
    and were.size == are.size
    and were[0].date == change.before.begin
    and change.takes_effect_after(were[were.size - 1].date)
    and every i, was in were { are_kept_alike(was, are[i]) }
}

// Adding an intention `from` a date, or ending one `until` a date, never changes which intention
// an earlier day offers, so long as the same days are ordinary.
pub proof fn a_dated_edit_changes_no_earlier_offer(
  change: CycleEdit,
  before: Calendar,
  after: Calendar,
  were: [Day],
  are: [Day],
  day: Size,
) {
  require are_days_before(change, before, after, were, are), day < were.size
  claim offer_alike(were[day], are[day])

  if before.prayer_list is some(old_list) and after.prayer_list is some(new_list) {
    days_from_begin_are_prayer_days(before, old_list, were)
    days_from_begin_are_prayer_days(after, new_list, are)
    spec renumbering = Renumbering {
      before: old_list,
      after: new_list,
      cut: 0,
      at: change.at,
      added: change.added,
    }

    a_run_stays_in_step(renumbering, were, are, day)
  }
}
