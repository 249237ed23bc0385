// Who is on the prayer list on which days, and in which order. Days are numbered from 0.
//
// - An *entry* is a number from 0 in the cycle as it's listed. The `Intention` there gives its name
//   and dates, and a name may have several entries.
// - A name has one *place*, which is its entry with the earliest dates.
// - The *cursor* is where the cycle goes on from: 0 at first, and then just after the place of the
//   last name that was offered.

// The days on which an entry is on the list. Either end may lie outside the calendar.
pub data Stay { first: Int, last: Int }

pub fn Stay.has(self, day: Size) -> Bool { @first <= day <= @last }

pub type Roster {
  pub readonly names: List<Text>,
  pub readonly stays: List<Stay>,
  pub readonly places: List<Size>,
  by_place: List<Size>,  // all the entries, in the order of their places
}
  claim are_separate(@names, @stays) and are_places(@places, @names, @stays)
  claim is_by_place(@by_place, @places)

pub fn Roster.new(take names: List<Text>, take stays: List<Stay>) -> Roster {
  proved require are_separate(names, stays)
  claim result.names == names and result.stays == stays

  places = places_of(names, stays)
  by_place = List.filled_by(places.size, entry => Size(entry)).sorted_by(entry => places[entry])
  Roster { names, stays, places, by_place }
}

fn places_of(names: [Text], stays: [Stay]) -> List<Size> {
  proved require are_separate(names, stays)
  claim are_places(result, names, stays)

  var earliest = Map<Text, Size>()
  for entry, name in names {
    invariant every key, found in earliest { found < entry and names[found] == key }
    invariant every done in 0..entry {
      earliest.get(names[done]) is some(found) and stays[found].first <= stays[done].first
    }

    if earliest.get(name) is some(other) and stays[other].first <= stays[entry].first { continue }
    earliest[name] = entry
  }

  names.map(name => earliest[name])
}

// Goes round the cycle from the cursor, to the first name that's on the list. Returns its entry for
// that day.
pub fn Roster.next_listed(self, cursor: Size, day: Size) -> Size? {
  claim match result {
    some(entry) => @is_next(cursor, day, entry)
    none => @is_empty_on(day)
  }

  passed = @by_place.partition_point(entry => @places[entry] < cursor)
  @first_listed(@by_place[passed..], day) else @first_listed(@by_place[..passed], day)
}

fn Roster.first_listed(self, entries: [Size], day: Size) -> Size? {
  entries.first_where(entry => @stays[entry].has(day))
}

pub spec fn Roster.lists(self, entry: Int, day: Int) -> Bool {
  0 <= entry < @stays.size and @stays[entry].first <= day <= @stays[entry].last
}

// The entry's name is on the list, though perhaps by another of its entries.
pub spec fn Roster.lists_name_of(self, entry: Int, day: Int) -> Bool {
  any other in 0..@stays.size { @lists(other, day) and @place_of(other) == @place_of(entry) }
}

pub spec fn Roster.is_empty_on(self, day: Int) -> Bool {
  every stay in @stays { not (stay.first <= day <= stay.last) }
}

pub spec fn Roster.place_of(self, entry: Int) -> Int { @places.get(entry) else -1 }

// How many places are passed in going round a cycle of this size, from one to another.
pub spec fn steps(from: Int, to: Int, size: Int) -> Int {
  if from <= to { to - from } else { size - from + to }
}

pub spec fn Roster.distance(self, cursor: Int, entry: Int) -> Int {
  steps(cursor, @place_of(entry), @stays.size)
}

// The entry is on the list, and no other that's on it is nearer to the cursor.
pub spec fn Roster.is_next(self, cursor: Int, day: Int, entry: Int) -> Bool {
  @lists(entry, day) and every other in 0..@stays.size {
    if @lists(other, day) { @distance(cursor, entry) <= @distance(cursor, other) }
  }
}

// Each stay has a day, and no two of one name share any.
pub spec fn are_separate(names: [Text], stays: [Stay]) -> Bool {
  names.size == stays.size and every i, one in stays {
    one.first <= one.last and every j, other in stays {
      i == j or names[i] != names[j] or one.last < other.first or other.last < one.first
    }
  }
}

pub spec fn are_places(places: [Size], names: [Text], stays: [Stay]) -> Bool {
  places.size == names.size and names.size == stays.size and every entry, place in places {
    place < names.size and names[place] == names[entry] and every other, name in names {
      if name == names[entry] {
        places[other] == place and stays[place].first <= stays[other].first
      }
    }
  }
}

spec fn is_by_place(entries: [Size], places: [Size]) -> Bool {
  (every entry in entries { entry < places.size })
    and (every entry in 0..places.size { entries.has(entry) })
    and every later in 0..entries.size {
      every earlier in 0..later { places[entries[earlier]] <= places[entries[later]] }
    }
}
