// Which fields of a strip a recall may change.
import bytes { Bytes }
import json { Json }
import ./path
import ./pattern
import ./strip { Recallable }
import ./value { Values }

// A scope for strips of type S. Its paths and patterns are as they were written, and have been
// checked against that type. Importers can take it apart, so another field would break their
// builds.
pub type Scope<S: Recallable> { pub readonly is_full: Bool, pub readonly paths: List<Text> }

// A misspelled path is refused, since it would otherwise recall nothing and say nothing.
pub data UnknownPath { path: Text }

UnknownPath is Shown {
  fn text(self) -> Text { "the strip has no field at \"{@path}\"" }
}

// The scope that covers every field.
pub fn Scope.full() -> Scope<S> {
  claim every field: Text { result.covers(field) }

  Scope { is_full: true, paths: [] }
}

// The scope that covers these paths and everything below them. Each is a field's path, a parent's,
// or a pattern such as "sends.*.level". They may overlap, and be in any order.
pub fn Scope.of(paths: [Str]) -> Scope<S> fails UnknownPath {
  claim succeeds == every chosen in paths { pattern.names_something<S>(chosen) }

  claim if succeeds {
    every field: Text {
      result.covers(field) == any chosen in paths { pattern.reaches<S>(chosen, field) }
    }
  }

  // This follows from the last one, but an importer's proofs need it for a wide record.
  claim if succeeds and every chosen in paths { not chosen.has('*') } {
    every field: Text {
      result.covers(field) == any chosen in paths { path.is_within(field, chosen) }
    }
  }

  for chosen in paths {
    if not pattern.is_known<S>(chosen) { fail UnknownPath { path: chosen } }
  }

  Scope { is_full: false, paths: paths.map(chosen => Text(chosen)) }
}

pub fn Scope.covers(self, field: Str) -> Bool {
  claim result == (@is_full or any chosen in @paths { pattern.reaches<S>(chosen, field) })

  @is_full or @paths.any(chosen => pattern.covers<S>(chosen, field))
}

// Keeps just the values that are in scope. It mustn't grow a list, or an importer's proofs couldn't
// tell that it returns.
pub fn keep_covered<S: Recallable>(edit values: Values, scope: Scope<S>) {
  claim every at: Text {
    identical(values.get(at), if scope.covers(at) { (old values).get(at) } else { none })
  }

  // Looking for stars again at each value would add half to the time of a long list of plain paths.
  if scope.is_full or scope.paths.any(chosen => chosen.has('*')) {
    values.retain((at, _) => scope.covers(at))
  } else {
    values.retain((at, _) => scope.paths.any(chosen => path.is_within(at, chosen)))
  }
}

// A scope as it was written. Another build may have stored it, so it's checked when it's loaded.
pub type StoredScope = full | paths(List<Text>)

StoredScope is Json
StoredScope is Bytes

// Every saved path or pattern that this build doesn't know.
pub data UnknownPaths { paths: List<Text> }

UnknownPaths is Shown {
  fn text(self) -> Text {
    "the strip has no field at {@paths.map(chosen => "\"{chosen}\"").join(", ")}"
  }
}

pub fn Scope.store(self) -> StoredScope {
  if @is_full { :full } else { :paths(@paths) }
}

pub fn Scope.load(stored: StoredScope) -> Scope<S> fails UnknownPaths {
  claim fails
    == (stored is :paths(paths) and any chosen in paths { not pattern.names_something<S>(chosen) })
  claim if succeeds { result.store() == stored }
  claim if fails failure {
    stored is :paths(paths) and every chosen: Text {
      failure.paths.has(chosen) == (paths.has(chosen) and not pattern.names_something<S>(chosen))
    }
  }

  if stored is :paths(paths) {
    unknown = paths.filter(chosen => not pattern.is_known<S>(chosen))
    if not unknown.is_empty() { fail UnknownPaths { paths: unknown } }
  }

  Scope<S>.load_rest(stored)
}

// Leaves out the paths that `load` would fail with, and doesn't say so.
pub fn Scope.load_rest(stored: StoredScope) -> Scope<S> {
  claim result.is_full == (stored is :full)
  claim if stored is :paths(paths) {
    every chosen: Text {
      result.paths.has(chosen) == (paths.has(chosen) and pattern.names_something<S>(chosen))
    }
  }

  :paths(paths) = stored else return Scope<S>.full()
  Scope { is_full: false, paths: paths.filter(chosen => pattern.is_known<S>(chosen)) }
}
