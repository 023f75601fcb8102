// Where the values that older builds stored belong in this one.
part moves, moves_proof, renamed_safes

import ./path
import ./pattern
import ./places { Place, Places }
import ./safes { Safe, StoredSafes, is_valid, protects }
import ./scope { UnknownPath }
import ./strip { Recallable }
import ./value { Values }

// A table of renames, for a build whose strips have type S.
pub type Renames<S: Recallable> {
  new_paths: Map<Text, Text>,  // By old path, in the table's order.
  longest: Size,               // The size of the longest old path.
  fields: Set<Text>,           // The paths of this build's fields.
}
  claim every old_path, _ in @new_paths { old_path.size <= @longest }
  claim every at: Text { @fields.has(at) == S.has_field("", at) }
  claim every _, new_path in @new_paths { new_path != "" }
  // No field is renamed to a path that's renamed in turn. A show doesn't say which build saved it,
  // so there would be no telling which of the two a value there belongs to.
  claim every _, new_path in @new_paths { (@new_paths.get(new_path) else new_path) == new_path }

// Why a table is refused, other than for a new path that this build doesn't have.
pub type BadRename =
  | empty_old_path
  | has_star(path: Text)
  | repeated(path: Text)
  | chained(path: Text)  // One rename's new path is another's old one, as in a shift or a swap.

BadRename is Shown {
  fn text(self) -> Text {
    match self {
      :empty_old_path => "a rename's old path can't be \"\""
      :has_star(at) => "a rename can't have a *, as \"{at}\" does"
      :repeated(at) => "\"{at}\" is renamed twice"
      :chained(at) => "\"{at}\" can't be both a new path and an old one"
    }
  }
}

// Each rename is an old path and then a new one, which is a field's path or a parent's.
pub fn Renames.of(renames: [(Str, Str)]) -> Renames<S> fails BadRename | UnknownPath {
  claim succeeds == every position, (from, to) in renames {
    from != ""
      and not from.has('*')
      and not to.has('*')
      and pattern.is_named<S>(to)
      and every earlier in 0..position { renames[earlier].0 != from }
      and every (other_from, other_to) in renames { other_from != to or other_from == other_to }
  }

  claim if succeeds {
    result.new_paths.size == renames.size and every position, (from, to) in renames {
      result.new_paths.key_at(position) == from and result.new_paths.value_at(position) == to
    }
  }

  var new_paths = Map<Text, Text>(), longest: Size = 0
  for (old_path, new_path) in renames {
    if old_path.is_empty() { fail BadRename.empty_old_path }
    if old_path.has('*') { fail BadRename.has_star(old_path) }
    if new_paths.has(old_path) { fail BadRename.repeated(old_path) }
    if new_path.has('*') { fail BadRename.has_star(new_path) }
    if not pattern.is_known<S>(new_path) { fail UnknownPath { path: new_path } }
    new_paths[old_path] = new_path
    longest = max(longest, old_path.size)
  }

  for _, new_path in new_paths {
    if new_paths.get(new_path) is some(next) and next != new_path {
      fail BadRename.chained(new_path)
    }
  }

  Renames { new_paths, longest, fields: Set.of(S.fields("", Map()).map(field => field.path)) }
}

// The same values in the same order, each at the path that the table leaves it at.
pub fn renamed_values<S: Recallable>(values: Values, renames: Renames<S>) -> Values {
  claim is_renaming(values, result, renames)
  claim keeps_fields<S>(values, result)
  claim keeps_holders_apart(values, result)
  claim if has_just_fields<S>(values) { identical(result, values) }

  // An old path may still be in use, and what this build stored has to come back as it was.
  if renames.is_current(values) { return values }

  moved = renames.moves(values)
  var after = Values()
  after.reserve(values.size)
  for index in 0..values.size {
    invariant after.size == index and every done in 0..index {
      after.key_at(done) == (moved.get(values.key_at(done)) else values.key_at(done))
        and identical(after.value_at(done), values.value_at(done))
    }

    at = values.key_at(index)
    to = moved.get(at) else at
    after[to] = values.value_at(index)
  }

  // The proof passes without this step, but only after a long search.
  prove every index in 0..values.size {
    not is_carried(values, moved, values.key_at(index), after.key_at(index))
      or is_taken_along(values, after, index)
  }

  after
}

// Whether a strip has just this build's fields, and so may have been stored by it.
fn Renames.is_current(self, values: Values) -> Bool {
  claim result == has_just_fields<S>(values)

  @fields.all(field => values.has(field))
    and values.all((at, _) => path.is_within_any_or_root(at, @fields))
}

// The position of the rename with the longest old path that covers a path.
fn Renames.find(self, at: Str) -> Int? {
  claim every position: Int { (result == position) == @is_used_for(position, at) }

  // Looking up each of a damaged path's parents could take the square of its size.
  for end in reverse 0..min(at.size, @longest) + 1 {
    invariant every old_path, _ in @new_paths {
      not path.within(at, old_path) or old_path.size < end
    }

    if end < at.size and at[end] != '.' { continue }
    if @new_paths.position(at[..end]) is some(position) { return position }
  }

  none
}

fn Renames.destination(self, position: Int, at: Str) -> Text {
  proved require @is_used_for(position, at)
  claim @leads(at, result)

  @new_paths.value_at(position) + at[@new_paths.key_at(position).size..]
}

// Whether a rename has the longest old path of those that cover a path.
spec fn Renames.is_used_for(self, position: Int, at: Str) -> Bool {
  0 <= position < @new_paths.size
    and path.within(at, @new_paths.key_at(position))
    and every other, _ in @new_paths {
      not path.within(at, other) or other.size <= @new_paths.key_at(position).size
    }
}

// Whether the table would move a value from one path to another, if nothing were in its way.
pub spec fn Renames.leads(self, at: Str, to: Str) -> Bool {
  opaque
  any position in 0..@new_paths.size { @leads_by(position, at, to) }
}

spec fn Renames.leads_by(self, position: Int, at: Str, to: Str) -> Bool {
  opaque
  @is_used_for(position, at)
    and to == @new_paths.value_at(position) + at[@new_paths.key_at(position).size..]
}

// Each value keeps its place in the order, and either its path or the one that the table leads to.
pub spec fn is_renaming<S: Recallable>(before: Values, after: Values, renames: Renames<S>) -> Bool {
  after.size == before.size and every index in 0..before.size {
    at = before.key_at(index)
    to = after.key_at(index)
    identical(after.value_at(index), before.value_at(index))
      and (to == at or renames.leads(at, to) and not before.has(to))
  }
}

// A value that's in one of this build's fields ends up in one, unless its holder takes it along.
pub spec fn keeps_fields<S: Recallable>(before: Values, after: Values) -> Bool {
  after.size == before.size and every index in 0..before.size {
    not S.has_field("", before.key_at(index))
      or S.has_field("", after.key_at(index))
      or is_taken_along(before, after, index)
  }
}

// All that ends up at or below a variant or a List that has moved was stored at or below it. One
// that's taken along is just a part of its holder.
pub spec fn keeps_holders_apart(before: Values, after: Values) -> Bool {
  after.size == before.size and every holder in 0..before.size {
    (from, to) = (before.key_at(holder), after.key_at(holder))
    from == to
      or before.value_at(holder) is not :choice(_) | :count(_)
      or is_taken_along(before, after, holder)
      or every index in 0..before.size {
        not path.within(after.key_at(index), to) or path.within(before.key_at(index), from)
      }
  }
}

// Whether a value is below a variant or a List, and keeps its place there.
spec fn is_taken_along(before: Values, after: Values, index: Int) -> Bool {
  0 <= index < before.size == after.size and any holder in 0..before.size {
    (at, parent) = (before.key_at(index), before.key_at(holder))
    holder != index
      and before.value_at(holder) is :choice(_) | :count(_)
      and path.within(at, parent)
      and after.key_at(index) == after.key_at(holder) + at[parent.size..]
  }
}

pub spec fn has_just_fields<S: Recallable>(values: Values) -> Bool {
  opaque
  (every at: Text { not S.has_field("", at) or values.has(at) }) and every at, _ in values {
    any owner: Text { S.has_field("", owner) and path.within_or_root(at, owner) }
  }
}
