// Which of a strip's values a table moves, and which stay. A holder is a variant, an optional or a
// List. The rules that have numbers are those of NOTES.md.
part of renames

// What the table would do with one value, if nothing were in its way.
type Move { at: Text, to: Text, role: Role }

type Role =
  | setting
  // The strangers are the other fields' values that are at or below its new path, or are led there.
  | holder(strangers: List<Text>)
  | held  // It's in a holder that has moved, and may be a holder itself.

// The moves that have been made so far.
type Plan {
  moved: Map<Text, Text> = Map(),  // Each new path, by the old one.
  taken: Set<Text> = Set(),        // The new paths.
  shut_out: Set<Text> = Set(),     // The strangers of the holders that have moved.
}

// The new path of each value that moves, by its old one.
fn Renames.moves(self, values: Values) -> Map<Text, Text> {
  claim every at, to in result { values.has(at) and @leads(at, to) and not values.has(to) }
  claim every at, to in result {
    every other, other_to in result { other == at or other_to != to }
  }

  claim every at, to in result {
    is_carried(values, result, at, to)
      or (not @fields.has(at) or @fields.has(to))
        and (not value.is_holder(values[at]) or every other, _ in values {
          not path.within(result.get(other) else other, to) or path.within(other, at)
        })
  }

  by_rename = @paths_by_rename(values)
  places = @places(values, by_rename)

  // The renames take turns, so that an earlier one wins.
  var plan = Plan(by_rename.sum(covered => covered.size))
  for position, covered in take by_rename {
    invariant @is_sound(values, plan)

    @apply(position, covered, values, places, edit plan)
  }

  plan.moved
}

// Moves those of one rename's values that can move.
fn Renames.apply(
  self,
  position: Int,
  take covered: List<Text>,
  values: Values,
  places: Places,
  edit plan: Plan,
) {
  proved require every at in covered { values.has(at) and @is_used_for(position, at) }
  proved require @are_placed_if_needed(values, places), @is_sound(values, plan)
  claim @is_sound(values, plan)

  // What a holder holds moves or stays with it. In this order, it comes straight after it.
  var staying: Text? = none, moving: Text? = none
  for at in take covered.sorted_by(path.sort_key) {
    invariant @is_sound(values, plan) and @has_moved(moving, position, values, plan.moved)

    if is_in(at, staying) { continue }

    move = @propose(position, at, moving, values, places)
    if @allows(move, values, plan) {
      if move.role is :holder(_) { moving = move.at }
      spec (before, made) = (plan, move)
      plan.make(move)
      proof @stays_sound(values, before, made, plan)
    } else if value.is_holder(values[move.at]) {
      staying = move.at
    }
  }
}

fn is_in(at: Str, holder: Text?) -> Bool { holder is some(parent) and path.is_within(at, parent) }

// `moving` is the last holder that the same rename has moved.
fn Renames.propose(
  self,
  position: Int,
  take at: Text,
  moving: Text?,
  values: Values,
  places: Places,
) -> Move {
  proved require values.has(at) and @is_used_for(position, at)
  proved require @are_placed_if_needed(values, places)
  claim result.at == old at and every moved: Map<Text, Text> {
    if @has_moved(moving, position, values, moved) { @is_proposal(result, values, moved) }
  }

  to = @destination(position, at)
  proof if moving is some(holder) { @keeps_place(position, holder, at) }
  role: Role = if is_in(at, moving) {
    :held
  } else if value.is_holder(values[at]) {
    :holder(places.origins_within(to).filter(other => not path.is_within(other, at)))
  } else {
    :setting
  }

  Move { at, to, role }
}

// A value stays at its old path for any of four reasons.
fn Renames.allows(self, move: Move, values: Values, plan: Plan) -> Bool {
  not move.would_replace_a_value(values, plan)
    and not move.would_leave_the_fields(@fields)
    and not move.would_take_in_a_stranger(plan)
    and not move.would_enter_a_holder(plan)
}

// Rule 10: the strip came with a value at the new path, or an earlier rename has moved one there.
fn Move.would_replace_a_value(self, values: Values, plan: Plan) -> Bool {
  values.has(@to) or plan.taken.has(@to)
}

// Rule 12: it would go from one of this build's fields to a path that isn't one, by itself.
fn Move.would_leave_the_fields(self, fields: Set<Text>) -> Bool {
  @role is not :held and fields.has(@at) and not fields.has(@to)
}

// Rule 13: it's a holder, and another field's value was stored or has moved where it would go.
fn Move.would_take_in_a_stranger(self, plan: Plan) -> Bool {
  @role is :holder(strangers)
    and strangers.any(other => path.is_within(other, @to) or plan.moved.has(other))
}

// Rule 13 again: another field's holder has moved to its new path, or to one above that.
fn Move.would_enter_a_holder(self, plan: Plan) -> Bool { plan.shut_out.has(@at) }

// Making room at the start is quicker than growing.
fn Plan.new(most_moves: Int) -> Plan {
  var plan = Plan {}
  plan.moved.reserve(most_moves)
  plan.taken.reserve(most_moves)
  plan
}

fn Plan.make(edit self, take move: Move) {
  claim is_made(old self, old move, self)

  Move { at, to, role } = take move
  if role is :holder(strangers) { @shut_out.extend(strangers) }
  @taken.add(to)
  @moved[at] = to
}

// Where each value is, and where the table leads it.
fn Renames.places(self, values: Values, by_rename: [List<Text>]) -> Places {
  proved require @are_by_rename(values, by_rename)
  claim @are_placed_if_needed(values, result)

  // They're only searched for a variant or a List, and sorting them doubles a rename's time.
  if not by_rename.any(covered => covered.any(at => value.is_holder(values[at]))) {
    return Places([])
  }

  var all = List<Place>()
  for at, _ in values {
    invariant every done, _ in values { _rest.has(done) or @is_listed(done, all) }

    all.push(Place(at, origin: at))
    if @find(at) is some(position) { all.push(Place(@destination(position, at), origin: at)) }

    prove @is_listed(at, all)
  }

  spec listed = all
  places = Places(all)
  prove every origin, _ in values {
    every at: Text {
      if at == origin or @leads(origin, at) { places.has(at, origin) }
    }
  } by {
    prove @is_listed(origin, listed)
  }

  places
}

// The stored paths that each rename is used for, in the table's order.
fn Renames.paths_by_rename(self, values: Values) -> List<List<Text>> {
  claim @are_by_rename(values, result)

  var paths = List.filled(@new_paths.size, List<Text>())
  for at, _ in values {
    invariant paths.size == @new_paths.size and every position, covered in paths {
      every done: Text {
        covered.has(done)
          == (values.has(done) and not _rest.has(done) and @is_used_for(position, done))
      }
    }

    if @find(at) is some(position) { paths[position].push(at) }
  }

  paths
}
