// Where the values that older builds stored belong in this one.
import ./path
import ./pattern
import ./scope { UnknownPath }
import ./strip { Recallable }
import ./value { Values }

// A table of renames, for a build whose strips have type S.
pub type Renames<S: Recallable> {
  new_paths: Map<Text, Text>,  // By old path, in the table's order.
  longest: Size,               // The size of the longest old path.
  fields: Set<Text>,           // The paths of this build's fields.
}

// Why a table is refused, other than for a new path that this build doesn't have.
pub type BadRename = empty_old_path | has_star(path: Text) | repeated(path: Text)

BadRename is Shown {
  fn text(self) -> Text {
    match self {
      :empty_old_path => "a rename's old path can't be \"\""
      :has_star(at) => "a rename can't have a *, as \"{at}\" does"
      :repeated(at) => "\"{at}\" is renamed twice"
    }
  }
}

// Each rename is an old path and then a new one, which is a field's path or a parent's.
pub fn Renames.of(renames: [(Str, Str)]) -> Renames<S> fails BadRename | UnknownPath {
  var new_paths = Map<Text, Text>(), longest: Size = 0
  for (old_path, new_path) in renames {
    if old_path.is_empty() { fail BadRename.empty_old_path }
    if old_path.has('*') { fail BadRename.has_star(old_path) }
    if new_paths.has(old_path) { fail BadRename.repeated(old_path) }
    if new_path.has('*') { fail BadRename.has_star(new_path) }
    if not pattern.is_known<S>(new_path) { fail UnknownPath { path: new_path } }
    new_paths[old_path] = new_path
    longest = max(longest, old_path.size)
  }

  Renames { new_paths, longest, fields: Set.of(S.fields("", Map()).map(field => field.path)) }
}

// The same values in the same order, each at the path that the table leaves it at.
pub fn renamed<S: Recallable>(values: Values, renames: Renames<S>) -> Values {
  // An old path may still be in use, and what this build stored has to come back as it was.
  if renames.is_current(values) { return values }

  moved = renames.moves(values)
  var after = Values()
  for at, stored in values { after[moved.get(at) else at] = stored }
  after
}

// Whether a strip has just this build's fields, and so may have been stored by it.
fn Renames.is_current(self, values: Values) -> Bool {
  @fields.all(field => values.has(field)) and values.all((at, _) => path.is_inside_any(at, @fields))
}

// The new path of each value that moves, by its old one.
fn Renames.moves(self, values: Values) -> Map<Text, Text> {
  var moved = Map<Text, Text>(), taken = Set<Text>()
  for position, covered in @paths_by_rename(values) {
    // What a variant or a List holds stays with it, and may have been stored before it.
    var staying = Set<Text>()
    for at in covered {
      if not value.is_holder(values[at]) { continue }
      if is_taken(@destination(position, at), values, taken) { staying.add(at) }
    }

    for at in covered {
      to = @destination(position, at)
      if is_taken(to, values, taken) or path.is_inside_any(at, staying) { continue }
      taken.add(to)
      moved[at] = to
    }
  }

  moved
}

fn is_taken(at: Str, values: Values, taken: Set<Text>) -> Bool { values.has(at) or taken.has(at) }

// The stored paths that each rename is used for, in the table's order.
fn Renames.paths_by_rename(self, values: Values) -> List<List<Text>> {
  var paths = List.filled(@new_paths.size, List<Text>())
  for at, _ in values {
    if @find(at) is some(position) { paths[position].push(at) }
  }

  paths
}

// The position of the rename with the longest old path that covers a path.
fn Renames.find(self, at: Str) -> Int? {
  // Looking up each of a damaged path's parents could take the square of its size.
  for end in reverse 0..=min(at.size, @longest) {
    if end < at.size and at[end] != '.' { continue }
    if @new_paths.position(at[..end]) is some(position) { return position }
  }

  none
}

fn Renames.destination(self, position: Int, at: Str) -> Text {
  @new_paths.value_at(position) + at[@new_paths.key_at(position).size..]
}
