// Compares a table of renames with a plain model, which decides each value's fate by itself. There
// are few names, so that paths often overlap and collide.
import scenes { BadRename, Renames, StoredStrip, Value }

type Small = Int where 0 <= it <= 40
data Pair { a: Small = 0, b: List<Small> = [] }
data Strip { a: Pair = Pair {}, b: Small? = none }

type Name = a | b | ab
type Names = List<Name> where 1 <= it.size <= 3
type Pick = Int where 0 <= it <= 3
type Kind = whole | choice | count
type Few<T> = List<T> where it.size <= 5
type Rename = (List<Text>, List<Text>)

const fields: List<Text> = scenes.paths<Strip>()
const named: List<Text> = fields + scenes.parent_paths<Strip>()

fn names(at: Str) -> List<Text> { at.split('.').map(name => Text(name)) }

fn has_prefix(at: [Text], parent: [Text]) -> Bool { at.first_items(parent.size) == parent }

// The position of the rename that's used for a path, and where that would take it.
fn proposal(at: Str, renames: [Rename]) -> (Int, Text)? {
  var best: Int? = none
  for position, (from, _) in renames {
    if not has_prefix(names(at), from) { continue }
    if best is some(other) and renames[other].0.size > from.size { continue }
    best = position
  }

  position = try best
  (from, to) = renames[position]
  (position, (to + names(at)[from.size..]).join("."))
}

fn is_holder(value: Value) -> Bool { value is :choice(_) | :count(_) }

// The variants and Lists that hold a value, and that the same rename is used for.
fn holders_of(at: Str, values: Map<Text, Value>, renames: [Rename]) -> List<Text> {
  values.keys().filter(
    other => is_holder(values[other])
      and other != at
      and has_prefix(names(at), names(other))
      and proposal(other, renames)?.0 == proposal(at, renames)?.0
  )
}

// Whether a variant or a List that moved to a path would hold a value from another field.
fn would_mix(
  holder: (Str, Str),
  other: (Str, Str),
  values: Map<Text, Value>,
  renames: [Rename],
) -> Bool {
  is_holder(values[holder.0])
    and has_prefix(names(other.1), names(holder.1))
    and not has_prefix(names(other.0), names(holder.0))
    and holders_of(holder.0, values, renames).is_empty()
}

fn does_move(at: Str, values: Map<Text, Value>, renames: [Rename]) -> Bool {
  (position, to) = proposal(at, renames) else return false
  if values.has(to) { return false }

  for other, _ in values {
    if would_mix((at, to), (other, other), values, renames) { return false }

    (other_position, other_to) = proposal(other, renames) else continue
    if other_position >= position { continue }

    clashes = other_to == to
      or would_mix((at, to), (other, other_to), values, renames)
      or would_mix((other, other_to), (at, to), values, renames)

    if clashes and does_move(other, values, renames) { return false }
  }

  holders = holders_of(at, values, renames)
  if holders.is_empty() { return not fields.has(at) or fields.has(to) }
  holders.all(holder => does_move(holder, values, renames))
}

fn model(values: Map<Text, Value>, renames: [Rename]) -> List<(Text, Value)> {
  is_current = fields.all(field => values.has(field))
    and values.all((at, _) => fields.any(field => has_prefix(names(at), names(field))))

  values.map((at, value) => {
    if is_current or not does_move(at, values, renames) { return (at, value) }
    (_, to) = proposal(at, renames) else panic("it moves")
    (to, value)
  })
}

// Whatever the model says, all that's in a variant or a List that has moved has to be its own.
fn expect_unmixed(before: Map<Text, Value>, after: Map<Text, Value>) {
  holders = before.filter((_, value) => is_holder(value)).keys()
  for holder, from in before.keys() {
    to = after.key_at(holder)
    if from == to or holders.filter(other => has_prefix(names(from), names(other))) != [from] {
      continue
    }

    for index, at in after.keys() {
      expect not has_prefix(names(at), names(to))
        or has_prefix(names(before.key_at(index)), names(from))
    }
  }
}

fn expect_as_modelled(values: Map<Text, Value>, written: [(Text, Text)]) {
  real = written.filter(((from, to)) => from != to)
  chained = real.first_where(((_, to)) => real.any(((from, _)) => from == to))?.1
  table = Renames<Strip>.of(written.map(((from, to)) => (from[..], to[..]))) catch failure {
    expect failure is BadRename(:chained(at)) and chained == at
    return
  }

  expect chained is none
  after = scenes.rename(StoredStrip { values }, table)
  expect_unmixed(values, after.values)
  expect after.values.into_list()
    == model(values, written.map(((from, to)) => (names(from), names(to))))
}

fn joined(path: Names) -> Text { path.map(each => each.name).join(".") }

// No two values are the same, so one can't be taken for another.
fn value_of(kind: Kind, index: Size) -> Value {
  match kind {
    :whole => :whole(index)
    :choice => :choice("case {index}")
    :count => :count(index)
  }
}

test "any table moves what the model does" (
  stored: List<(Names, Kind)>,
  drawn: Few<(Names, Pick)>,
) {
  var values = Map<Text, Value>()
  for index, (path, kind) in stored { values[joined(path)] = value_of(kind, index) }

  written = Map.of(drawn, ((from, pick)) => (joined(from), named[pick]))
  expect_as_modelled(values, written.into_list())
}

// Drawn paths seldom make a contest between nested values, so this tries every small one.
test "each pair of renames matches the model, with each set of stored paths" {
  paths = ["ab.a.b", "ab.a", "ab", "a.a", "a.b", "b", "b.a"]
  old_paths = ["a", "b", "ab", "ab.a"]
  kind = each(Kind.whole, :count)
  for subset in 0..(1 << paths.size) {
    var values = Map<Text, Value>()
    for index, at in paths {
      if (subset >> index) % 2 == 1 { values[at] = value_of(kind, index) }
    }

    for first in old_paths {
      for second in old_paths.filter(other => other != first) {
        for one in named {
          for other in named { expect_as_modelled(values, [(first, one), (second, other)]) }
        }
      }
    }
  }
}
