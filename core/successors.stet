// Where a table leads the fields that a saved safe's path or pattern covered.
part of renames

// For each path or pattern, those that cover the other fields that it covered by their old paths.
pub fn successors<S: Recallable>(chosen: Set<Text>, renames: Renames<S>) -> Map<Text, List<Text>> {
  claim every each in chosen {
    result.has(each) and renames.are_successors(each, result[each])
  }

  var sources = List<Map<Text, Text>>()
  for position in 0..renames.new_paths.size { sources.push(renames.sources(position)) }

  var found = Map<Text, List<Text>>()
  for each in chosen { found[each] = renames.successors_of(each, sources) }
  found
}

fn Renames.successors_of(self, chosen: Str, sources: [Map<Text, Text>]) -> List<Text> {
  proved require sources.size == @new_paths.size
    and every position, old_paths in sources { @are_sources(position, old_paths) }
  claim @are_successors(chosen, result)

  var found = List<Text>()
  for position, old_paths in sources {
    invariant every at in found { pattern.names_something<S>(at) }
    invariant every field in @fields {
      covers_any<S>(found, field)
        == (not pattern.reaches<S>(chosen, field) and any done in 0..position {
          sources[done].get(field) is some(at) and pattern.reaches_old(chosen, at)
        })
    }

    moved = old_paths.filter(
      (field, at) => pattern.covers_old(chosen, at) and not pattern.covers<S>(chosen, field)
    )

    prove every field: Text {
      moved.has(field)
        == (not pattern.reaches<S>(chosen, field)
          and old_paths.get(field) is some(at)
          and pattern.reaches_old(chosen, at))
    }

    if moved.is_empty() { continue }

    more = @cover(moved, @respelled(position, chosen))
    prove every field: Text {
      covers_any<S>(found + more, field)
        == (covers_any<S>(found, field) or covers_any<S>(more, field))
    }

    found.append(more)
  }

  found
}

// The old path that a rename leads to each field at or below its new path, by that field.
fn Renames.sources(self, position: Int) -> Map<Text, Text> {
  proved require 0 <= position < @new_paths.size
  claim @are_sources(position, result)

  (old_path, new_path) = (@new_paths.key_at(position), @new_paths.value_at(position))

  var found = Map<Text, Text>()
  for field in @fields {
    invariant every done: Text {
      every at: Text {
        (found.get(done) == at)
          == (@fields.has(done) and not _rest.has(done) and @leads_by(position, at, done))
      }
    }

    prove every at: Text {
      @leads_by(position, at, field)
        == (path.within(field, new_path)
          and at == old_path + field[new_path.size..]
          and @is_used_for(position, at))
    }

    if not path.is_within(field, new_path) { continue }

    at = old_path + field[new_path.size..]
    if @find(at) == position { found[field] = at }
  }

  found
}

// A path or a pattern, with a rename's new path in place of the names that fit its old one.
fn Renames.respelled(self, position: Int, chosen: Str) -> Text {
  depth = @new_paths.key_at(position).split('.').count()
  var respelled = copy @new_paths.value_at(position)
  for index, name in chosen.split('.') {
    if index >= depth { respelled.add(".{name}") }
  }

  respelled
}

// A parent or a pattern also covers what a later build adds, so it's used if it covers just these
// fields.
fn Renames.cover(self, fields: Map<Text, Text>, whole: Str) -> List<Text> {
  proved require not fields.is_empty()
    and every field, _ in fields { @fields.has(field) and field != "" }
  claim every at in result { pattern.names_something<S>(at) }
  claim every field in @fields { covers_any<S>(result, field) == fields.has(field) }

  is_exact = @fields.all(field => pattern.covers<S>(whole, field) == fields.has(field))
  if is_exact { [Text(whole)] } else { fields.keys() }
}

spec fn Renames.are_sources(self, position: Int, old_paths: Map<Text, Text>) -> Bool {
  every field: Text {
    every at: Text {
      (old_paths.get(field) == at) == (@fields.has(field) and @leads_by(position, at, field))
    }
  }
}

// Whether a path or a pattern covers an old path that the table leads to a field.
internal spec fn Renames.brings(self, chosen: Str, field: Str) -> Bool {
  opaque
  any at: Text { pattern.reaches_old(chosen, at) and @leads(at, field) }
}

internal spec fn Renames.are_successors(self, chosen: Str, paths: [Text]) -> Bool {
  (every at in paths { pattern.names_something<S>(at) }) and every field: Text {
    if S.has_field("", field) {
      covers_any<S>(paths, field)
        == (@brings(chosen, field) and not pattern.reaches<S>(chosen, field))
    }
  }
}

spec fn covers_any<S: Recallable>(paths: [Text], field: Str) -> Bool {
  opaque
  any at in paths { pattern.reaches<S>(at, field) }
}
