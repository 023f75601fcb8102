// Which of a strip's values a table moves, and which stay.
part of renames

// The new path of each value that moves, by its old one.
fn Renames.moves(self, values: Values) -> Map<Text, Text> {
  claim every at, to in result { values.has(at) and @leads(at, to) and not values.has(to) }
  claim every at, to in result {
    every other, other_to in result { other == at or other_to != to }
  }

  claim every at, to in result {
    is_carried(values, result, at, to)
      or (not @fields.has(at) or @fields.has(to))
        and (not value.is_holder(values[at]) or every other, _ in values {
          not path.within(result.get(other) else other, to) or path.within(other, at)
        })
  }

  by_rename = @paths_by_rename(values)
  places = @places(values, by_rename)

  // A value is shut out once a variant or a List has moved to a path above its destination.
  var moved = Map<Text, Text>(), taken = Set<Text>(), shut_out = Set<Text>()
  for position, covered in by_rename {
    invariant are_apart(moved, taken)
    invariant @are_sound(values, moved, shut_out)

    // What a variant or a List holds moves or stays with it. In this order, it comes straight
    // after it.
    var staying: Text? = none, moving: Text? = none
    for at in covered.sorted_by(path.sort_key) {
      invariant are_apart(moved, taken)
      invariant @are_sound(values, moved, shut_out)
      invariant if moving is some(holder) {
        moved.has(holder) and value.is_holder(values[holder]) and @is_used_for(position, holder)
      }

      if staying is some(holder) and path.is_within(at, holder) { continue }

      to = @destination(position, at)
      is_held = moving is some(holder) and path.is_within(at, holder)
      is_outer_holder = value.is_holder(values[at]) and not is_held

      // The other fields' values that are at or below its new path, or that could move there.
      strangers = if is_outer_holder {
        places.origins_within(to).filter(other => not path.is_within(other, at))
      } else {
        []
      }

      would_be_lost = @fields.has(at) and not @fields.has(to) and not is_held
      would_mix =
        shut_out.has(at) or strangers.any(other => path.is_within(other, to) or moved.has(other))
      if not would_be_lost and not would_mix and not values.has(to) and taken.add(to) {
        spec (before, were_shut_out, new_path) = (moved, shut_out, to)
        proof @leads_one_way(at)
        prove if is_held { is_carried(values, moved, at, to) } by {
          if moving is some(holder) { @keeps_place(position, holder, moved[holder], at, to) }
        }

        prove if is_outer_holder { @are_placed(values, places) }
        prove if is_outer_holder { @are_strangers(values, at, to, strangers) }
        moved[at] = to
        shut_out.extend(strangers)
        prove if is_outer_holder { @is_fenced(values, moved, shut_out, at, new_path) }
        proof @stays_sound(values, before, were_shut_out, at, new_path, moved, shut_out)
        if is_outer_holder { moving = at }
      } else if value.is_holder(values[at]) {
        staying = at
      }
    }
  }

  moved
}

// Where each value is, and where the table leads it.
fn Renames.places(self, values: Values, by_rename: [List<Text>]) -> Places {
  proved require @are_by_rename(values, by_rename)
  claim every holder, stored in values {
    every to: Text {
      if value.is_holder(stored) and @leads(holder, to) { @are_placed(values, result) }
    }
  }

  // They're only searched for a variant or a List, and sorting them doubles a rename's time.
  if not by_rename.any(covered => covered.any(at => value.is_holder(values[at]))) {
    return Places([])
  }

  var all = List<Place>()
  for at, _ in values {
    invariant every done, _ in values { _rest.has(done) or @is_listed(done, all) }

    spec before = all
    all.push(Place(at, origin: at))
    if @find(at) is some(position) { all.push(Place(@destination(position, at), origin: at)) }

    prove every place in before { all.has(place) }
    prove @is_listed(at, all)
  }

  spec listed = all
  places = Places(all)
  prove every origin, _ in values {
    every at: Text {
      if at == origin or @leads(origin, at) { places.has(at, origin) }
    }
  } by {
    prove @is_listed(origin, listed)
  }

  places
}

// The stored paths that each rename is used for, in the table's order.
fn Renames.paths_by_rename(self, values: Values) -> List<List<Text>> {
  claim @are_by_rename(values, result)

  var paths = List.filled(@new_paths.size, List<Text>())
  for at, _ in values {
    invariant paths.size == @new_paths.size and every position, covered in paths {
      every done: Text {
        covered.has(done)
          == (values.has(done) and not _rest.has(done) and @is_used_for(position, done))
      }
    }

    if @find(at) is some(position) { paths[position].push(at) }
  }

  paths
}

spec fn Renames.are_by_rename(self, values: Values, paths: [List<Text>]) -> Bool {
  paths.size == @new_paths.size and every position, covered in paths {
    every at: Text {
      covered.has(at) == (values.has(at) and @is_used_for(position, at))
    }
  }
}

spec fn Renames.is_listed(self, origin: Str, places: [Place]) -> Bool {
  opaque
  every at: Text {
    if at == origin or @leads(origin, at) {
      any place in places { place.is_for(at, origin) }
    }
  }
}

spec fn Renames.are_placed(self, values: Values, places: Places) -> Bool {
  opaque
  every at, _ in values {
    places.has(at, at) and every to: Text { not @leads(at, to) or places.has(to, at) }
  }
}

spec fn are_apart(moved: Map<Text, Text>, taken: Set<Text>) -> Bool {
  every at, to in moved {
    taken.has(to) and every other, other_to in moved { other == at or other_to != to }
  }
}

// The moves so far keep the rules, and no later one can undo that.
spec fn Renames.are_sound(
  self,
  values: Values,
  moved: Map<Text, Text>,
  shut_out: Set<Text>,
) -> Bool {
  every at, to in moved {
    values.has(at)
      and @leads(at, to)
      and not values.has(to)
      and (is_carried(values, moved, at, to)
        or (not @fields.has(at) or @fields.has(to))
          and (not value.is_holder(values[at]) or @is_fenced(values, moved, shut_out, at, to)))
  }
}

// What is_taken_along says, in terms of the moves.
spec fn is_carried(values: Values, moved: Map<Text, Text>, at: Str, to: Str) -> Bool {
  opaque
  any holder, holder_to in moved {
    holder != at
      and values.get(holder) is some(:choice(_) | :count(_))
      and path.within(at, holder)
      and to == holder_to + at[holder.size..]
  }
}

// No other field's value is below a holder's new path, or can move there.
spec fn Renames.is_fenced(
  self,
  values: Values,
  moved: Map<Text, Text>,
  shut_out: Set<Text>,
  holder: Str,
  to: Str,
) -> Bool {
  opaque
  every other, _ in values {
    path.within(other, holder)
      or not path.within(other, to) and every other_to: Text {
        if @leads(other, other_to) and path.within(other_to, to) {
          shut_out.has(other) and not moved.has(other)
        }
      }
  }
}

// They include each value of another field that's below a holder's new path, or is led there.
spec fn Renames.are_strangers(
  self,
  values: Values,
  holder: Str,
  to: Str,
  strangers: [Text],
) -> Bool {
  opaque
  every other, _ in values {
    path.within(other, holder)
      or strangers.has(other)
      or not path.within(other, to)
        and every other_to: Text { not @leads(other, other_to) or not path.within(other_to, to) }
  }
}

proof fn Renames.leads_one_way(self, at: Str) {
  claim every one: Text {
    every other: Text {
      if @leads(at, one) and @leads(at, other) { one == other }
    }
  }
}

proof fn Renames.keeps_place(self, position: Int, holder: Str, holder_to: Str, at: Str, to: Str) {
  claim if @is_used_for(position, holder)
      and @is_used_for(position, at)
      and @leads(holder, holder_to)
      and @leads(at, to)
      and path.within(at, holder) {
    to == holder_to + at[holder.size..]
  }
}

proof fn Renames.stays_sound(
  self,
  values: Values,
  before: Map<Text, Text>,
  were_shut_out: Set<Text>,
  at: Str,
  to: Str,
  moved: Map<Text, Text>,
  shut_out: Set<Text>,
) {
  require not before.has(at), not were_shut_out.has(at), shut_out.has_all(were_shut_out)
  require every other: Text {
    moved.get(other) == if other == at { some(to) } else { before.get(other) }
  }

  claim every other, other_to in moved {
    if is_carried(values, before, other, other_to) { is_carried(values, moved, other, other_to) }
  }

  claim every other, other_to in before {
    if @is_fenced(values, before, were_shut_out, other, other_to) {
      @is_fenced(values, moved, shut_out, other, other_to)
    }
  }
}
