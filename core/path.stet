// A path is the names that lead from a strip to one of its fields, with dots between them. A name
// is an identifier or a position, so it never has a dot.
//
// The strip's own path is empty, and is called the root. A function whose name ends in `or_root`
// takes the root to be above every other path. The others don't, so "eq" isn't `within` "".

pub fn child(parent: Str, name: Str) -> Text {
  claim result == child_of(parent, name)

  if parent.is_empty() { name } else { "{parent}.{name}" }
}

pub fn item(parent: Str, index: Int) -> Text {
  claim result == item_of(parent, index)

  child(parent, "{index}")
}

// The path of a record's field, or of a tuple's, which has only its position.
pub fn member(parent: Str, name: Str, index: Int) -> Text {
  claim result == member_of(parent, name, index)

  if name.is_empty() { item(parent, index) } else { child(parent, name) }
}

// The path of one of the values that a variant's case holds, as in "insert.delay.time". The case's
// name is in it so that one case's settings are never taken for another's.
pub fn held(variant: Str, case_name: Str, case_size: Int, name: Str, index: Int) -> Text {
  claim result == held_of(variant, case_name, case_size, name, index)

  at = child(variant, case_name)
  if case_size == 1 and name.is_empty() { at } else { member(at, name, index) }
}

// Follows one path by another, which may be empty.
pub fn join(parent: Str, rest: Str) -> Text {
  if rest.is_empty() { parent } else { child(parent, rest) }
}

// The rest of a path after a parent, which undoes `join`. It's none if the path is elsewhere.
pub fn after(path: Str, parent: Str) -> Str? {
  if parent.is_empty() { return path }
  rest = try path.strip_prefix(parent)
  if rest.is_empty() { rest } else { rest.strip_prefix(".") }
}

// Whether a path is the same as another, or below it. So "eq.on" is within "eq", but "eq_linked"
// isn't, and nor is "sends.10" within "sends.1".
pub fn is_within(path: Str, parent: Str) -> Bool {
  claim result == (path == parent or path.starts_with(parent + "."))

  path.starts_with(parent) and (path.size == parent.size or path[parent.size] == '.')
}

// Whether a path is at or below any of the others. It may be a scene's, and so be of any size.
pub fn is_within_any_or_root(path: Str, others: Set<Text>) -> Bool {
  claim result == within_any_or_root(path, others)

  // Looking up each of a damaged path's parents could take the square of its size.
  if path.size > 256 {
    return others.any(other => other.is_empty() or is_within(path, other))
  }

  others.has(path) or is_below_any_or_root(path, others)
}

// Whether a path is below any of the others. It looks up every parent, so it's only for a short
// path or a live strip's, which can't be damaged. With those, there may be one of the others for
// each item of a long List, and going through them all would be the slower way.
pub fn is_below_any_or_root(path: Str, others: Set<Text>) -> Bool {
  claim result == any other in others { other != path and within_or_root(path, other) }

  if others.is_empty() { return false }
  if others.has("") { return not path.is_empty() }

  for at, byte in path.bytes {
    if byte == '.' and others.has(path[..at]) { return true }
  }

  false
}

// In the order of these keys, a path comes straight before all that are below it, whose keys start
// with its own. Without the dot, "eq-" would come between "eq" and "eq.on".
pub fn sort_key(path: Str) -> Text { "{path}." }

// The paths above one, from the top down, leaving out the root.
pub fn parents(path: Str) -> List<Text> {
  claim every parent: Text { result.has(parent) == path.starts_with(parent + ".") }

  var found = List<Text>()
  for at, byte in path.bytes {
    if byte == '.' { found.push(path[..at]) }
  }

  found
}

// The longest path that both of these are within.
pub fn common(one: Str, other: Str) -> Text {
  if is_within(other, one) { return one }
  parents(one).last_where(parent => is_within(other, parent)) else ""
}

// The same paths for claims, whose strings have no size limit.
pub spec fn child_of(parent: Str, name: Str) -> Str {
  if parent == "" { name } else { parent + "." + name }
}

pub spec fn item_of(parent: Str, index: Int) -> Str { child_of(parent, "{index}") }

pub spec fn member_of(parent: Str, name: Str, index: Int) -> Str {
  child_of(parent, name_of(name, index))
}

pub inline spec fn name_of(name: Str, index: Int) -> Str {
  if name == "" { "{index}" } else { name }
}

pub spec fn held_of(variant: Str, case_name: Str, case_size: Int, name: Str, index: Int) -> Str {
  if case_size == 1 and name == "" {
    child_of(variant, case_name)
  } else {
    member_of(child_of(variant, case_name), name, index)
  }
}

pub spec fn within(path: Str, parent: Str) -> Bool {
  path == parent or path.starts_with(parent + ".")
}

// The same, except that it's always true if the parent is the root.
pub spec fn within_or_root(path: Str, parent: Str) -> Bool { parent == "" or within(path, parent) }

pub spec fn within_any_or_root(path: Str, parents: Set<Text>) -> Bool {
  opaque
  any parent in parents { within_or_root(path, parent) }
}

pub spec fn is_name(name: Str) -> Bool { name != "" and not name.has('.') }

pub proof fn within_is_transitive(path: Str, middle: Str, parent: Str) {
  about within(path, middle), within(middle, parent)
  claim if within(path, middle) and within(middle, parent) { within(path, parent) }
}

pub proof fn children_are_within(path: Str, at: Str, name: Str) {
  about within(path, child_of(at, name))
  claim if within(path, child_of(at, name)) { within_or_root(path, at) }
}

// No path is below two of a parent's children.
pub proof fn children_are_apart(path: Str, at: Str, one: Str, other: Str) {
  require is_name(one), is_name(other)

  about within(path, child_of(at, one)), within(path, child_of(at, other))
  claim if within(path, child_of(at, one)) and within(path, child_of(at, other)) { one == other }
}

pub proof fn items_are_apart(path: Str, at: Str, one: Int, other: Int) {
  about within(path, item_of(at, one)), within(path, item_of(at, other))

  claim if within(path, item_of(at, one)) and within(path, item_of(at, other)) { one == other }
}
