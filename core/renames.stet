// Where the values that older builds stored belong in this one.
import ./pattern
import ./scope { UnknownPath }
import ./strip { Recallable }

// A table of renames, for a build whose strips have type S.
pub type Renames<S: Recallable> {
  new_paths: Map<Text, Text>,  // By old path, in the table's order.
}

// Why a table is refused, other than for a new path that this build doesn't have.
pub type BadRename = empty_old_path | has_star(path: Text) | repeated(path: Text)

BadRename is Shown {
  fn text(self) -> Text {
    match self {
      :empty_old_path => "a rename's old path can't be \"\""
      :has_star(at) => "a rename can't have a *, as \"{at}\" does"
      :repeated(at) => "\"{at}\" is renamed twice"
    }
  }
}

// Each rename is an old path and then a new one, which is a field's path or a parent's.
pub fn Renames.of(renames: [(Str, Str)]) -> Renames<S> fails BadRename | UnknownPath {
  var new_paths = Map<Text, Text>()
  for (old_path, new_path) in renames {
    if old_path.is_empty() { fail BadRename.empty_old_path }
    if old_path.has('*') { fail BadRename.has_star(old_path) }
    if new_paths.has(old_path) { fail BadRename.repeated(old_path) }
    if new_path.has('*') { fail BadRename.has_star(new_path) }
    if not pattern.is_known<S>(new_path) { fail UnknownPath { path: new_path } }
    new_paths[old_path] = new_path
  }

  Renames { new_paths }
}
