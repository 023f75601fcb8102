// Puts saved safes through a table, so that they go on covering the fields that it moves.
part of renames

// The path that an older build had for each field that one rename leads to, by that field.
type OldPaths = Map<Text, Text>

// Each safe, and then those for the fields that the table has moved from under it.
pub fn renamed_safes<S: Recallable>(stored: StoredSafes, renames: Renames<S>) -> StoredSafes {
  claim are_followed(stored.safes, result.safes, renames)

  var by_rename = List<OldPaths>()
  for position in 0..renames.new_paths.size { by_rename.push(renames.old_paths_of(position)) }

  // A show often has the same path on every channel, so each one's answer is kept.
  var after = List<Safe>(), moved_to = Map<Text, List<Text>>()
  for index, safe in stored.safes {
    invariant are_followed(stored.safes[..index], after, renames)
    invariant every chosen, paths in moved_to { renames.cover_moved_fields(chosen, paths) }

    if safe.path() is some(chosen) and not moved_to.has(chosen) {
      moved_to[chosen] = renames.where_fields_moved(chosen, by_rename)
    }

    more = replacements<S>(safe, moved_to)
    prove are_followed([safe], more, renames)
    after.append(more)
  }

  StoredSafes { safes: after }
}

// A field at or below the rename's new path is left out if a longer rename takes its old path.
fn Renames.old_paths_of(self, position: Int) -> OldPaths {
  proved require 0 <= position < @new_paths.size
  claim @are_old_paths(position, result)

  (old_path, new_path) = (@new_paths.key_at(position), @new_paths.value_at(position))

  var found = OldPaths()
  for field in @fields {
    invariant every done: Text {
      every at: Text {
        (found.get(done) == at)
          == (@fields.has(done) and not _rest.has(done) and @leads_by(position, at, done))
      }
    }

    prove every at: Text {
      @leads_by(position, at, field)
        == (path.within(field, new_path)
          and at == old_path + field[new_path.size..]
          and @is_used_for(position, at))
    }

    if not path.is_within(field, new_path) { continue }

    at = old_path + field[new_path.size..]
    if @find(at) == position { found[field] = at }
  }

  found
}

// The paths or patterns for the fields that a chosen one covered by their old paths, and doesn't
// cover now.
fn Renames.where_fields_moved(self, chosen: Str, by_rename: [OldPaths]) -> List<Text> {
  proved require by_rename.size == @new_paths.size
    and every position, old_paths in by_rename { @are_old_paths(position, old_paths) }
  claim @cover_moved_fields(chosen, result)

  var found = List<Text>()
  for position, old_paths in by_rename {
    invariant every at in found { pattern.names_something<S>(at) }
    invariant every field in @fields {
      covers_any<S>(found, field)
        == (not pattern.reaches<S>(chosen, field) and any done in 0..position {
          by_rename[done].get(field) is some(at) and pattern.reaches_old(chosen, at)
        })
    }

    var moved = Set<Text>()
    for field, at in old_paths {
      if pattern.covers_old(chosen, at) and not pattern.covers<S>(chosen, field) {
        moved.add(field)
      }
    }

    prove every field: Text {
      moved.has(field)
        == (not pattern.reaches<S>(chosen, field)
          and old_paths.get(field) is some(at)
          and pattern.reaches_old(chosen, at))
    }

    if moved.is_empty() { continue }

    more = @shortest_listing(moved, @with_new_path(position, chosen))
    prove every field: Text {
      covers_any<S>(found + more, field)
        == (covers_any<S>(found, field) or covers_any<S>(more, field))
    }

    found.append(more)
  }

  found
}

// A path or a pattern, with a rename's new path in place of the names that fit its old one.
fn Renames.with_new_path(self, position: Int, chosen: Str) -> Text {
  depth = @new_paths.key_at(position).split('.').count()
  var respelled = copy @new_paths.value_at(position)
  for index, name in chosen.split('.') {
    if index >= depth { respelled.add(".{name}") }
  }

  respelled
}

// Lists some fields as `whole`, if that covers just them, and otherwise one by one. A parent or a
// pattern is better, since it also covers what a later build adds.
fn Renames.shortest_listing(self, fields: Set<Text>, whole: Str) -> List<Text> {
  proved require not fields.is_empty()
    and every field in fields { @fields.has(field) and field != "" }
  claim every at in result { pattern.names_something<S>(at) }
  claim every field in @fields { covers_any<S>(result, field) == fields.has(field) }

  is_exact = @fields.all(field => pattern.covers<S>(whole, field) == fields.has(field))
  if is_exact { [Text(whole)] } else { fields.keys() }
}

// The safes that take one's place. If it can't be used, it stays as it is, for the load to list.
fn replacements<S: Recallable>(safe: Safe, moved_to: Map<Text, List<Text>>) -> List<Safe> {
  claim every renames: Renames<S> {
    if safe.path() is none
        or safe.path() is some(chosen)
          and moved_to.get(chosen) is some(paths)
          and renames.cover_moved_fields(chosen, paths) {
      are_followed([safe], result, renames)
    }
  }

  chosen = safe.path() else return [safe]
  prove every field: Text {
    not pattern.reaches<S>(chosen, field)
      or not S.has_field("", field)
      or field == ""
      or pattern.names_something<S>(chosen)
  }

  paths = moved_to[chosen]
  if paths.is_empty() or safe.channel() is some(channel) and channel < 0 { return [safe] }

  others = paths.map(at => safe.with_path(at))
  if pattern.is_known<S>(chosen) { [safe] + others } else { others }
}

// On each channel, the safes that can be loaded protect just the fields that the saved ones did, by
// their own paths or their old ones.
pub spec fn are_followed<S: Recallable>(saved: [Safe], after: [Safe], renames: Renames<S>) -> Bool {
  every channel: Size {
    every field: Text {
      if S.has_field("", field) {
        (any safe in after { is_valid<S>(safe) and protects<S>(safe, channel, field) })
          == any safe in saved { protects_through(safe, renames, channel, field) }
      }
    }
  }
}

// What one saved safe means, once it has been through a table.
pub spec fn protects_through<S: Recallable>(
  safe: Safe,
  renames: Renames<S>,
  channel: Int,
  field: Str,
) -> Bool {
  opaque
  protects<S>(safe, channel, field)
    or safe.is_on(channel) and safe.path() is some(chosen) and renames.brings(chosen, field)
}

spec fn Renames.are_old_paths(self, position: Int, old_paths: OldPaths) -> Bool {
  every field: Text {
    every at: Text {
      (old_paths.get(field) == at) == (@fields.has(field) and @leads_by(position, at, field))
    }
  }
}

// Whether a path or a pattern covers an old path that the table leads to a field.
spec fn Renames.brings(self, chosen: Str, field: Str) -> Bool {
  opaque
  any at: Text { pattern.reaches_old(chosen, at) and @leads(at, field) }
}

// What `where_fields_moved` answers.
spec fn Renames.cover_moved_fields(self, chosen: Str, paths: [Text]) -> Bool {
  (every at in paths { pattern.names_something<S>(at) }) and every field: Text {
    if S.has_field("", field) {
      covers_any<S>(paths, field)
        == (@brings(chosen, field) and not pattern.reaches<S>(chosen, field))
    }
  }
}

spec fn covers_any<S: Recallable>(paths: [Text], field: Str) -> Bool {
  opaque
  any at in paths { pattern.reaches<S>(at, field) }
}
