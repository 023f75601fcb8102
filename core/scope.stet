// Which fields of a strip a recall may change.
import bytes { Bytes }
import json { Json }
import ./pattern
import ./strip { Recallable }

// A scope for strips of type S. Its paths and patterns are as they were written, and have been
// checked against that type. Importers can take it apart, so another field would break their
// builds.
pub type Scope<S: Recallable> { pub readonly is_full: Bool, pub readonly paths: List<Text> }

// A misspelled path is refused, since it would otherwise recall nothing and say nothing.
pub data UnknownPath { path: Text }

UnknownPath is Shown {
  fn text(self) -> Text { "the strip has no field at \"{@path}\"" }
}

// The scope that covers every field.
pub fn Scope.full() -> Scope<S> {
  claim every field: Text { result.covers(field) }

  Scope { is_full: true, paths: [] }
}

// The scope that covers these paths and everything below them. Each is a field's path, a parent's,
// or a pattern such as "sends.*.level". They may overlap, and be in any order.
pub fn Scope.of(paths: [Str]) -> Scope<S> fails UnknownPath {
  claim succeeds == every chosen in paths { pattern.names_something<S>(chosen) }

  claim if succeeds {
    every field: Text {
      result.covers(field) == any chosen in paths { pattern.reaches<S>(chosen, field) }
    }
  }

  for chosen in paths {
    if not pattern.is_known<S>(chosen) { fail UnknownPath { path: chosen } }
  }

  Scope { is_full: false, paths: paths.map(chosen => Text(chosen)) }
}

pub fn Scope.covers(self, field: Str) -> Bool {
  @is_full or @paths.any(chosen => pattern.covers<S>(chosen, field))
}

// A scope as it was written. Another build may have stored it, so it's checked when it's loaded.
pub type StoredScope = full | paths(List<Text>)

StoredScope is Json
StoredScope is Bytes

// Every saved path or pattern that this build doesn't know.
pub data UnknownPaths { paths: List<Text> }

UnknownPaths is Shown {
  fn text(self) -> Text {
    "the strip has no field at {@paths.map(chosen => "\"{chosen}\"").join(", ")}"
  }
}

pub fn Scope.store(self) -> StoredScope {
  if @is_full { :full } else { :paths(@paths) }
}

pub fn Scope.load(stored: StoredScope) -> Scope<S> fails UnknownPaths {
  if stored is :paths(paths) {
    unknown = paths.filter(chosen => not pattern.is_known<S>(chosen))
    if not unknown.is_empty() { fail UnknownPaths { paths: unknown } }
  }

  Scope<S>.load_rest(stored)
}

// Leaves out the paths that `load` would fail with, and doesn't say so.
pub fn Scope.load_rest(stored: StoredScope) -> Scope<S> {
  :paths(paths) = stored else return Scope<S>.full()
  Scope { is_full: false, paths: paths.filter(chosen => pattern.is_known<S>(chosen)) }
}
