// Which fields of a strip a recall may change.
import ./path
import ./strip { Recallable }

// A scope for strips of type S. Its paths have been checked against that type.
pub type Scope<S: Recallable> { pub readonly is_full: Bool, pub readonly paths: List<Text> }

// A misspelled path is refused, since it would otherwise recall nothing and say nothing.
pub data UnknownPath { path: Text }

UnknownPath is Shown {
  fn text(self) -> Text { "the strip has no field at \"{@path}\"" }
}

// The scope that covers every field.
pub fn Scope.full() -> Scope<S> {
  claim every field: Text { result.covers(field) }

  Scope { is_full: true, paths: [] }
}

// The scope that covers these paths and everything below them. Each is a field's path, or a
// parent's. They may overlap, and be in any order.
pub fn Scope.of(paths: [Str]) -> Scope<S> fails UnknownPath {
  claim succeeds == every chosen in paths {
    chosen != "" and any field: Text { S.has_field("", field) and path.is_within(field, chosen) }
  }

  claim if succeeds {
    every field: Text {
      result.covers(field) == any chosen in paths { path.is_within(field, chosen) }
    }
  }

  fields = S.fields("", Map())
  for chosen in paths {
    // A strip that's a variant or a List has the empty path, but what it holds isn't within that.
    if chosen.is_empty() or not fields.any(field => path.is_within(field.path, chosen)) {
      fail UnknownPath { path: chosen }
    }
  }

  Scope { is_full: false, paths: paths.map(chosen => Text(chosen)) }
}

pub fn Scope.covers(self, field: Str) -> Bool {
  @is_full or @paths.any(chosen => path.is_within(field, chosen))
}
