// A pattern is a path in which `*` stands for one whole name or index. It means what listing the
// field paths and parent paths that it fits would mean.
import ./path
import ./strip { Recallable }

// Whether a path or a pattern fits any of a strip's fields or parents.
pub fn is_known<S: Recallable>(chosen: Str) -> Bool {
  claim result == names_something<S>(chosen)

  if chosen.has('*') {
    named<S>.paths.any(at => fits(at, chosen))
  } else {
    named<S>.paths.has(chosen)
  }
}

// The paths that a pattern stands for. A plain path stands for itself.
pub fn listing<S: Recallable>(chosen: Str) -> List<Text> {
  claim every at: Text { result.has(at) == stands_for<S>(chosen, at) }

  if not chosen.has('*') { return [chosen] }
  named<S>.paths.filter(at => fits(at, chosen)).into_list()
}

// Whether a path or a pattern covers a field.
pub fn covers<S: Recallable>(chosen: Str, field: Str) -> Bool {
  claim result == reaches<S>(chosen, field)
  claim never panics
  claim terminates

  covers_among(chosen, field, at => named<S>.paths.has(at))
}

// The same for a path that another build had. Its fields aren't known, so a `*` fits any name.
pub fn covers_old(chosen: Str, at: Str) -> Bool {
  claim result == reaches_old(chosen, at)

  covers_among(chosen, at, _ => true)
}

// A pattern covers a path if it fits that path or a parent, and the one that it fits exists.
inline fn covers_among(chosen: Str, at: Str, exists: fn(Str) -> Bool) -> Bool {
  if not chosen.has('*') { return path.is_within(at, chosen) }

  for end, byte in at.bytes {
    if byte == '.' and fits(at[..end], chosen) and exists(at[..end]) { return true }
  }

  fits(at, chosen) and exists(at)
}

fn fits(at: Str, pattern: Str) -> Bool {
  claim result == has_names(at, pattern)
  claim never panics
  claim terminates

  var names = at.split('.')
  for index, wanted in pattern.split('.') {
    invariant index <= at.parts('.').size and names.remaining() == at.parts('.')[index..]

    name = names.next() else return false
    if wanted != "*" and wanted != name { return false }
  }

  names.next() is none
}

const named<S: Recallable>: Named<S> = Named<S>.new()

// The paths of a strip's fields and of their parents. A proof knows a constant only by its type.
type Named<S: Recallable> { paths: Set<Text> }
  claim every at: Text { @paths.has(at) == is_named<S>(at) }

fn Named.new() -> Named<S> {
  fields = S.fields("", Map())
  var paths = Set<Text>()
  for index, field in fields {
    invariant every at: Text {
      paths.has(at) == any done in 0..index { path.within(fields[done].path, at) }
    }

    paths.extend(path.parents(field.path))
    paths.add(field.path)
  }

  // A strip that's a variant or a List has the empty path, but what it holds isn't within that.
  paths.swap_remove("")
  Named { paths }
}

spec fn is_name_for(name: [u8], wanted: [u8]) -> Bool { wanted == "*" or wanted == name }

pub spec fn has_names(at: Str, pattern: Str) -> Bool {
  opaque
  names = at.parts('.')
  wanted = pattern.parts('.')
  names.size == wanted.size and every index, name in names { is_name_for(name, wanted[index]) }
}

pub spec fn is_named<S: Recallable>(at: Str) -> Bool {
  opaque
  at != "" and any field: Text { S.has_field("", field) and path.within(field, at) }
}

pub spec fn stands_for<S: Recallable>(chosen: Str, at: Str) -> Bool {
  if chosen.has('*') { is_fitted<S>(chosen, at) } else { at == chosen }
}

pub spec fn is_fitted<S: Recallable>(pattern: Str, at: Str) -> Bool {
  opaque
  is_named<S>(at) and has_names(at, pattern)
}

pub spec fn names_something<S: Recallable>(chosen: Str) -> Bool {
  if chosen.has('*') {
    any at: Text { stands_for<S>(chosen, at) }
  } else {
    is_named<S>(chosen)
  }
}

pub spec fn reaches<S: Recallable>(chosen: Str, field: Str) -> Bool {
  opaque
  if chosen.has('*') { is_within_fitted<S>(chosen, field) } else { path.within(field, chosen) }
}

pub spec fn is_within_fitted<S: Recallable>(pattern: Str, field: Str) -> Bool {
  opaque
  any at: Text { is_fitted<S>(pattern, at) and path.within(field, at) }
}

pub spec fn reaches_old(chosen: Str, at: Str) -> Bool {
  opaque
  if chosen.has('*') {
    any parent: Text { has_names(parent, chosen) and path.within(at, parent) }
  } else {
    path.within(at, chosen)
  }
}
