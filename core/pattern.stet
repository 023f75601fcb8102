// A pattern is a path in which `*` stands for one whole name or index. It means what listing the
// field paths and parent paths that it fits would mean.
import ./path
import ./strip { Recallable }

// Whether a path or a pattern fits any of a strip's fields or parents.
pub fn is_known<S: Recallable>(chosen: Str) -> Bool {
  claim result == names_something<S>(chosen)

  if chosen.has('*') {
    named<S>.paths.any(at => fits(at, chosen))
  } else {
    named<S>.paths.has(chosen)
  }
}

// The paths that a pattern stands for. A plain path stands for itself.
pub fn listing<S: Recallable>(chosen: Str) -> List<Text> {
  claim every at: Text { result.has(at) == stands_for<S>(chosen, at) }

  if not chosen.has('*') { return [chosen] }
  named<S>.paths.filter(at => fits(at, chosen)).into_list()
}

// Whether a path or a pattern covers a field. To ask about many fields, get its listing once.
pub fn covers<S: Recallable>(chosen: Str, field: Str) -> Bool {
  claim result == reaches<S>(chosen, field)

  if not chosen.has('*') { return path.is_within(field, chosen) }
  named<S>.paths.any(at => path.is_within(field, at) and fits(at, chosen))
}

fn fits(at: Str, pattern: Str) -> Bool {
  claim result == has_names(at, pattern)

  var names = at.split('.')
  for index, wanted in pattern.split('.') {
    invariant index <= at.parts('.').size and names.remaining() == at.parts('.')[index..]
    invariant every done in 0..index { is_name_for(at.parts('.')[done], pattern.parts('.')[done]) }

    name = names.next() else return false
    if wanted != "*" and wanted != name { return false }
  }

  names.next() is none
}

const named<S: Recallable>: Named<S> = Named<S>.new()

// The paths of a strip's fields and of their parents. A proof knows a constant only by its type.
type Named<S: Recallable> { paths: Set<Text> }
  claim every at: Text { @paths.has(at) == is_named<S>(at) }

fn Named.new() -> Named<S> {
  fields = S.fields("", Map())
  var paths = Set<Text>()
  for index, field in fields {
    invariant every at: Text {
      paths.has(at) == any done in 0..index { path.within(fields[done].path, at) }
    }

    paths.extend(path.parents(field.path))
    paths.add(field.path)
  }

  // A strip that's a variant or a List has the empty path, but what it holds isn't within that.
  paths.swap_remove("")
  Named { paths }
}

spec fn is_name_for(name: [u8], wanted: [u8]) -> Bool { wanted == "*" or wanted == name }

pub spec fn has_names(at: Str, pattern: Str) -> Bool {
  opaque
  names = at.parts('.')
  wanted = pattern.parts('.')
  names.size == wanted.size and every index, name in names { is_name_for(name, wanted[index]) }
}

pub spec fn is_named<S: Recallable>(at: Str) -> Bool {
  at != "" and any field: Text { S.has_field("", field) and path.within(field, at) }
}

pub spec fn stands_for<S: Recallable>(chosen: Str, at: Str) -> Bool {
  if chosen.has('*') { is_named<S>(at) and has_names(at, chosen) } else { at == chosen }
}

pub spec fn names_something<S: Recallable>(chosen: Str) -> Bool {
  if chosen.has('*') {
    any at: Text { stands_for<S>(chosen, at) }
  } else {
    is_named<S>(chosen)
  }
}

pub spec fn reaches<S: Recallable>(chosen: Str, field: Str) -> Bool {
  if not chosen.has('*') { return path.within(field, chosen) }
  any at: Text { stands_for<S>(chosen, at) and path.within(field, at) }
}
