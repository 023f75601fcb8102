// Where the values that older builds stored belong in this one.
import ./path
import ./pattern
import ./places { Place, Places }
import ./scope { UnknownPath }
import ./strip { Recallable }
import ./value { Values }

// A table of renames, for a build whose strips have type S.
pub type Renames<S: Recallable> {
  new_paths: Map<Text, Text>,  // By old path, in the table's order.
  longest: Size,               // The size of the longest old path.
  fields: Set<Text>,           // The paths of this build's fields.
}
  claim every old_path, _ in @new_paths { old_path.size <= @longest }
  claim every at: Text { @fields.has(at) == S.has_field("", at) }
  claim every _, new_path in @new_paths { new_path != "" }
  // No field is renamed to a path that's renamed in turn. A show doesn't say which build saved it,
  // so there would be no telling which of the two a value there belongs to.
  claim every _, new_path in @new_paths { (@new_paths.get(new_path) else new_path) == new_path }

// Why a table is refused, other than for a new path that this build doesn't have.
pub type BadRename =
  | empty_old_path
  | has_star(path: Text)
  | repeated(path: Text)
  | chained(path: Text)  // One rename's new path is another's old one, as in a shift or a swap.

BadRename is Shown {
  fn text(self) -> Text {
    match self {
      :empty_old_path => "a rename's old path can't be \"\""
      :has_star(at) => "a rename can't have a *, as \"{at}\" does"
      :repeated(at) => "\"{at}\" is renamed twice"
      :chained(at) => "\"{at}\" can't be both a new path and an old one"
    }
  }
}

// Each rename is an old path and then a new one, which is a field's path or a parent's.
pub fn Renames.of(renames: [(Str, Str)]) -> Renames<S> fails BadRename | UnknownPath {
  claim succeeds == every position, (from, to) in renames {
    from != ""
      and not from.has('*')
      and not to.has('*')
      and pattern.is_named<S>(to)
      and every earlier in 0..position { renames[earlier].0 != from }
      and every (other_from, other_to) in renames { other_from != to or other_from == other_to }
  }

  claim if succeeds {
    result.new_paths.size == renames.size and every position, (from, to) in renames {
      result.new_paths.key_at(position) == from and result.new_paths.value_at(position) == to
    }
  }

  var new_paths = Map<Text, Text>(), longest: Size = 0
  for (old_path, new_path) in renames {
    if old_path.is_empty() { fail BadRename.empty_old_path }
    if old_path.has('*') { fail BadRename.has_star(old_path) }
    if new_paths.has(old_path) { fail BadRename.repeated(old_path) }
    if new_path.has('*') { fail BadRename.has_star(new_path) }
    if not pattern.is_known<S>(new_path) { fail UnknownPath { path: new_path } }
    new_paths[old_path] = new_path
    longest = max(longest, old_path.size)
  }

  for _, new_path in new_paths {
    if new_paths.get(new_path) is some(next) and next != new_path {
      fail BadRename.chained(new_path)
    }
  }

  Renames { new_paths, longest, fields: Set.of(S.fields("", Map()).map(field => field.path)) }
}

// The same values in the same order, each at the path that the table leaves it at.
pub fn renamed<S: Recallable>(values: Values, renames: Renames<S>) -> Values {
  claim is_renaming(values, result, renames)
  claim keeps_fields<S>(values, result)
  claim keeps_holders_apart(values, result)
  claim if has_just_fields<S>(values) { identical(result, values) }

  // An old path may still be in use, and what this build stored has to come back as it was.
  if renames.is_current(values) { return values }

  moved = renames.moves(values)
  var after = Values()
  for index in 0..values.size {
    invariant after.size == index and every done in 0..index {
      after.key_at(done) == (moved.get(values.key_at(done)) else values.key_at(done))
        and identical(after.value_at(done), values.value_at(done))
    }

    at = values.key_at(index)
    to = moved.get(at) else at
    after[to] = values.value_at(index)
  }

  after
}

// Whether a strip has just this build's fields, and so may have been stored by it.
fn Renames.is_current(self, values: Values) -> Bool {
  claim result == has_just_fields<S>(values)

  @fields.all(field => values.has(field)) and values.all((at, _) => path.is_inside_any(at, @fields))
}

// The new path of each value that moves, by its old one.
fn Renames.moves(self, values: Values) -> Map<Text, Text> {
  claim every at, to in result { values.has(at) and @leads(at, to) and not values.has(to) }
  claim every at, to in result {
    every other, other_to in result { other == at or other_to != to }
  }

  claim every at, to in result {
    is_carried(values, result, at, to)
      or (not @fields.has(at) or @fields.has(to))
        and (not value.is_holder(values[at]) or every other, _ in values {
          not path.within(result.get(other) else other, to) or path.within(other, at)
        })
  }

  by_rename = @paths_by_rename(values)
  places = @places(values, by_rename)

  // A value is shut out once a variant or a List has moved to a path above its destination.
  var moved = Map<Text, Text>(), taken = Set<Text>(), shut_out = Set<Text>()
  for position, covered in by_rename {
    invariant are_apart(moved, taken)
    invariant @are_sound(values, moved, shut_out)

    // What a variant or a List holds moves or stays with it. In this order, it comes straight
    // after it.
    var staying: Text? = none, moving: Text? = none
    for at in covered.sorted_by(each => each + ".") {
      invariant are_apart(moved, taken)
      invariant @are_sound(values, moved, shut_out)
      invariant if moving is some(holder) {
        moved.has(holder) and value.is_holder(values[holder]) and @is_used_for(position, holder)
      }

      if staying is some(holder) and path.is_within(at, holder) { continue }

      to = @destination(position, at)
      is_held = moving is some(holder) and path.is_within(at, holder)
      is_leader = value.is_holder(values[at]) and not is_held
      strangers = if is_leader {
        places.origins_within(to).filter(other => not path.is_within(other, at))
      } else {
        []
      }

      would_be_lost = @fields.has(at) and not @fields.has(to) and not is_held
      would_mix =
        shut_out.has(at) or strangers.any(other => path.is_within(other, to) or moved.has(other))
      if not would_be_lost and not would_mix and not values.has(to) and taken.add(to) {
        spec (before, were_shut_out, new_path) = (moved, shut_out, to)
        proof @leads_one_way(at)
        prove not moved.has(at)
        prove if is_held { is_carried(values, moved, at, to) } by {
          if moving is some(holder) { @keeps_place(position, holder, moved[holder], at, to) }
        }

        prove if is_leader { @are_placed(values, places) }
        prove if is_leader { @are_strangers(values, at, to, strangers) }
        moved[at] = to
        shut_out.extend(strangers)
        prove if is_leader { @is_fenced(values, moved, shut_out, at, new_path) }
        proof @stays_sound(values, before, were_shut_out, at, new_path, moved, shut_out)
        if is_leader { moving = at }
      } else if value.is_holder(values[at]) {
        staying = at
      }
    }
  }

  moved
}

// Where each value is, and where the table leads it.
fn Renames.places(self, values: Values, by_rename: [List<Text>]) -> Places {
  proved require @are_by_rename(values, by_rename)
  claim every holder, stored in values {
    every to: Text {
      if value.is_holder(stored) and @leads(holder, to) { @are_placed(values, result) }
    }
  }

  // They're only searched for a variant or a List, and sorting them doubles a rename's time.
  if not by_rename.any(covered => covered.any(at => value.is_holder(values[at]))) {
    return Places([])
  }

  var all = List<Place>()
  for at, _ in values {
    invariant every done, _ in values { _rest.has(done) or @is_listed(done, all) }

    spec before = all
    all.push(Place { at, origin: at })
    if @find(at) is some(position) {
      all.push(Place { at: @destination(position, at), origin: at })
    }

    prove every place in before { all.has(place) }
    prove @is_listed(at, all)
  }

  spec listed = all
  places = Places(all)
  prove every origin, _ in values {
    every at: Text {
      if at == origin or @leads(origin, at) { places.has(at, origin) }
    }
  } by {
    prove @is_listed(origin, listed)
  }

  places
}

// The stored paths that each rename is used for, in the table's order.
fn Renames.paths_by_rename(self, values: Values) -> List<List<Text>> {
  claim @are_by_rename(values, result)

  var paths = List.filled(@new_paths.size, List<Text>())
  for at, _ in values {
    invariant paths.size == @new_paths.size and every position, covered in paths {
      every done: Text {
        covered.has(done)
          == (values.has(done) and not _rest.has(done) and @is_used_for(position, done))
      }
    }

    if @find(at) is some(position) { paths[position].push(at) }
  }

  paths
}

// The position of the rename with the longest old path that covers a path.
fn Renames.find(self, at: Str) -> Int? {
  claim every position: Int { (result == position) == @is_used_for(position, at) }

  // Looking up each of a damaged path's parents could take the square of its size.
  for end in reverse 0..min(at.size, @longest) + 1 {
    invariant every old_path, _ in @new_paths {
      not path.within(at, old_path) or old_path.size < end
    }

    if end < at.size and at[end] != '.' { continue }
    if @new_paths.position(at[..end]) is some(position) { return position }
  }

  none
}

fn Renames.destination(self, position: Int, at: Str) -> Text {
  proved require @is_used_for(position, at)
  claim @leads(at, result)

  @new_paths.value_at(position) + at[@new_paths.key_at(position).size..]
}

// For each path or pattern, those that cover the other fields that it covered by their old paths.
pub fn successors<S: Recallable>(chosen: Set<Text>, renames: Renames<S>) -> Map<Text, List<Text>> {
  claim every each in chosen {
    result.has(each) and renames.are_successors(each, result[each])
  }

  var sources = List<Map<Text, Text>>()
  for position in 0..renames.new_paths.size { sources.push(renames.sources(position)) }

  var found = Map<Text, List<Text>>()
  for each in chosen { found[each] = renames.successors_of(each, sources) }
  found
}

fn Renames.successors_of(self, chosen: Str, sources: [Map<Text, Text>]) -> List<Text> {
  proved require sources.size == @new_paths.size
    and every position, old_paths in sources { @are_sources(position, old_paths) }
  claim @are_successors(chosen, result)

  var found = List<Text>()
  for position, old_paths in sources {
    invariant every at in found { pattern.names_something<S>(at) }
    invariant every field in @fields {
      covers_any<S>(found, field)
        == (not pattern.reaches<S>(chosen, field) and any done in 0..position {
          sources[done].get(field) is some(at) and pattern.reaches_old(chosen, at)
        })
    }

    moved = old_paths.filter(
      (field, at) => pattern.covers_old(chosen, at) and not pattern.covers<S>(chosen, field)
    )

    prove every field: Text {
      moved.has(field)
        == (not pattern.reaches<S>(chosen, field)
          and old_paths.get(field) is some(at)
          and pattern.reaches_old(chosen, at))
    }

    if moved.is_empty() { continue }

    more = @cover(moved, @respelled(position, chosen))
    prove every field: Text {
      covers_any<S>(found + more, field)
        == (covers_any<S>(found, field) or covers_any<S>(more, field))
    }

    found.append(more)
  }

  found
}

// The old path that a rename leads to each field at or below its new path, by that field.
fn Renames.sources(self, position: Int) -> Map<Text, Text> {
  proved require 0 <= position < @new_paths.size
  claim @are_sources(position, result)

  (old_path, new_path) = (@new_paths.key_at(position), @new_paths.value_at(position))

  var found = Map<Text, Text>()
  for field in @fields {
    invariant every done: Text {
      every at: Text {
        (found.get(done) == at)
          == (@fields.has(done) and not _rest.has(done) and @leads_by(position, at, done))
      }
    }

    prove every at: Text {
      @leads_by(position, at, field)
        == (path.within(field, new_path)
          and at == old_path + field[new_path.size..]
          and @is_used_for(position, at))
    }

    if not path.is_within(field, new_path) { continue }

    at = old_path + field[new_path.size..]
    if @find(at) == position { found[field] = at }
  }

  found
}

// A path or a pattern, with a rename's new path in place of the names that fit its old one.
fn Renames.respelled(self, position: Int, chosen: Str) -> Text {
  depth = @new_paths.key_at(position).split('.').count()
  var respelled = copy @new_paths.value_at(position)
  for index, name in chosen.split('.') {
    if index >= depth { respelled.add(".{name}") }
  }

  respelled
}

// A parent or a pattern also covers what a later build adds, so it's used if it covers just these
// fields.
fn Renames.cover(self, fields: Map<Text, Text>, whole: Str) -> List<Text> {
  proved require not fields.is_empty()
    and every field, _ in fields { @fields.has(field) and field != "" }
  claim every at in result { pattern.names_something<S>(at) }
  claim every field in @fields { covers_any<S>(result, field) == fields.has(field) }

  is_exact = @fields.all(field => pattern.covers<S>(whole, field) == fields.has(field))
  if is_exact { [Text(whole)] } else { fields.keys() }
}

// Whether a rename has the longest old path of those that cover a path.
spec fn Renames.is_used_for(self, position: Int, at: Str) -> Bool {
  0 <= position < @new_paths.size
    and path.within(at, @new_paths.key_at(position))
    and every other, _ in @new_paths {
      not path.within(at, other) or other.size <= @new_paths.key_at(position).size
    }
}

// Whether the table would move a value from one path to another, if nothing were in its way.
pub spec fn Renames.leads(self, at: Str, to: Str) -> Bool {
  opaque
  any position in 0..@new_paths.size { @leads_by(position, at, to) }
}

spec fn Renames.leads_by(self, position: Int, at: Str, to: Str) -> Bool {
  opaque
  @is_used_for(position, at)
    and to == @new_paths.value_at(position) + at[@new_paths.key_at(position).size..]
}

spec fn Renames.are_by_rename(self, values: Values, paths: [List<Text>]) -> Bool {
  paths.size == @new_paths.size and every position, covered in paths {
    every at: Text {
      covered.has(at) == (values.has(at) and @is_used_for(position, at))
    }
  }
}

spec fn Renames.is_listed(self, origin: Str, places: [Place]) -> Bool {
  opaque
  every at: Text {
    if at == origin or @leads(origin, at) {
      any place in places { place.at == at and place.origin == origin }
    }
  }
}

spec fn Renames.are_placed(self, values: Values, places: Places) -> Bool {
  opaque
  every at, _ in values {
    places.has(at, at) and every to: Text { not @leads(at, to) or places.has(to, at) }
  }
}

spec fn Renames.are_sources(self, position: Int, old_paths: Map<Text, Text>) -> Bool {
  every field: Text {
    every at: Text {
      (old_paths.get(field) == at) == (@fields.has(field) and @leads_by(position, at, field))
    }
  }
}

// Whether a path or a pattern covers an old path that the table leads to a field.
internal spec fn Renames.brings(self, chosen: Str, field: Str) -> Bool {
  opaque
  any at: Text { pattern.reaches_old(chosen, at) and @leads(at, field) }
}

internal spec fn Renames.are_successors(self, chosen: Str, paths: [Text]) -> Bool {
  (every at in paths { pattern.names_something<S>(at) }) and every field: Text {
    if S.has_field("", field) {
      covers_any<S>(paths, field)
        == (@brings(chosen, field) and not pattern.reaches<S>(chosen, field))
    }
  }
}

spec fn covers_any<S: Recallable>(paths: [Text], field: Str) -> Bool {
  opaque
  any at in paths { pattern.reaches<S>(at, field) }
}

// Each value keeps its place in the order, and either its path or the one that the table leads to.
pub spec fn is_renaming<S: Recallable>(before: Values, after: Values, renames: Renames<S>) -> Bool {
  after.size == before.size and every index in 0..before.size {
    at = before.key_at(index)
    to = after.key_at(index)
    identical(after.value_at(index), before.value_at(index))
      and (to == at or renames.leads(at, to) and not before.has(to))
  }
}

// A value that's in one of this build's fields ends up in one, unless its holder takes it along.
pub spec fn keeps_fields<S: Recallable>(before: Values, after: Values) -> Bool {
  after.size == before.size and every index in 0..before.size {
    not S.has_field("", before.key_at(index))
      or S.has_field("", after.key_at(index))
      or is_taken_along(before, after, index)
  }
}

// All that ends up at or below a variant or a List that has moved was stored at or below it. One
// that's taken along is just a part of its holder.
pub spec fn keeps_holders_apart(before: Values, after: Values) -> Bool {
  after.size == before.size and every holder in 0..before.size {
    (from, to) = (before.key_at(holder), after.key_at(holder))
    from == to
      or before.value_at(holder) is not :choice(_) | :count(_)
      or is_taken_along(before, after, holder)
      or every index in 0..before.size {
        not path.within(after.key_at(index), to) or path.within(before.key_at(index), from)
      }
  }
}

// Whether a value is below a variant or a List, and keeps its place there.
spec fn is_taken_along(before: Values, after: Values, index: Int) -> Bool {
  0 <= index < before.size == after.size and any holder in 0..before.size {
    (at, parent) = (before.key_at(index), before.key_at(holder))
    holder != index
      and before.value_at(holder) is :choice(_) | :count(_)
      and path.within(at, parent)
      and after.key_at(index) == after.key_at(holder) + at[parent.size..]
  }
}

pub spec fn has_just_fields<S: Recallable>(values: Values) -> Bool {
  opaque
  (every at: Text { not S.has_field("", at) or values.has(at) }) and every at, _ in values {
    any owner: Text { S.has_field("", owner) and path.inside(at, owner) }
  }
}

spec fn are_apart(moved: Map<Text, Text>, taken: Set<Text>) -> Bool {
  every at, to in moved {
    taken.has(to) and every other, other_to in moved { other == at or other_to != to }
  }
}

spec fn Renames.are_sound(
  self,
  values: Values,
  moved: Map<Text, Text>,
  shut_out: Set<Text>,
) -> Bool {
  every at, to in moved {
    values.has(at)
      and @leads(at, to)
      and not values.has(to)
      and (is_carried(values, moved, at, to)
        or (not @fields.has(at) or @fields.has(to))
          and (not value.is_holder(values[at]) or @is_fenced(values, moved, shut_out, at, to)))
  }
}

spec fn is_carried(values: Values, moved: Map<Text, Text>, at: Str, to: Str) -> Bool {
  opaque
  any holder, holder_to in moved {
    holder != at
      and values.get(holder) is some(:choice(_) | :count(_))
      and path.within(at, holder)
      and to == holder_to + at[holder.size..]
  }
}

// No other field's value is below a holder's new path, or can move there.
spec fn Renames.is_fenced(
  self,
  values: Values,
  moved: Map<Text, Text>,
  shut_out: Set<Text>,
  holder: Str,
  to: Str,
) -> Bool {
  opaque
  every other, _ in values {
    path.within(other, holder)
      or not path.within(other, to) and every other_to: Text {
        if @leads(other, other_to) and path.within(other_to, to) {
          shut_out.has(other) and not moved.has(other)
        }
      }
  }
}

spec fn Renames.are_strangers(
  self,
  values: Values,
  holder: Str,
  to: Str,
  strangers: [Text],
) -> Bool {
  opaque
  every other, _ in values {
    path.within(other, holder)
      or strangers.has(other)
      or not path.within(other, to)
        and every other_to: Text { not @leads(other, other_to) or not path.within(other_to, to) }
  }
}

proof fn Renames.leads_one_way(self, at: Str) {
  claim every one: Text {
    every other: Text {
      if @leads(at, one) and @leads(at, other) { one == other }
    }
  }
}

proof fn Renames.keeps_place(self, position: Int, holder: Str, holder_to: Str, at: Str, to: Str) {
  claim if @is_used_for(position, holder)
      and @is_used_for(position, at)
      and @leads(holder, holder_to)
      and @leads(at, to)
      and path.within(at, holder) {
    to == holder_to + at[holder.size..]
  }
}

proof fn Renames.stays_sound(
  self,
  values: Values,
  before: Map<Text, Text>,
  were_shut_out: Set<Text>,
  at: Str,
  to: Str,
  moved: Map<Text, Text>,
  shut_out: Set<Text>,
) {
  require not before.has(at), not were_shut_out.has(at), shut_out.has_all(were_shut_out)
  require every other: Text {
    moved.get(other) == if other == at { some(to) } else { before.get(other) }
  }

  claim every other, other_to in moved {
    if is_carried(values, before, other, other_to) { is_carried(values, moved, other, other_to) }
  }

  claim every other, other_to in before {
    if @is_fenced(values, before, were_shut_out, other, other_to) {
      @is_fenced(values, moved, shut_out, other, other_to)
    }
  }
}
