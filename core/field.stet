// What a strip's type says about each of its fields.
import ./path
import ./range { Range }
import ./rule { Rule }

pub type Kind = flag | whole | real | decimal | duration | text | choice(List<Text>) | list

// Only a number, a decimal or a duration has a limited range.
pub data Field {
  path: Text,
  kind: Kind,
  range: Range = Range {},
  is_f32: Bool = false,  // If so, each of its bounds stands for the nearest F32.
}

// Narrows the fields' ranges by the rules of the type that's at a path.
pub fn narrow(edit fields: List<Field>, at: Str, rules: [Rule]) {
  claim fields.size == old fields.size
    and every index, field in fields { field.path == (old fields)[index].path }

  // This follows from the last one, but an importer's proofs need it for a wide record.
  claim every wanted: Text { lists(fields, wanted) == lists(old fields, wanted) }

  for edit field in fields { rule.narrow(edit field.range, field.path, at, rules) }
}

pub fn append(edit fields: List<Field>, take more: List<Field>) {
  claim identical(fields, old fields + old more)
  claim every wanted: Text {
    lists(fields, wanted) == (lists(old fields, wanted) or lists(old more, wanted))
  }

  fields.append(more)
}

pub spec fn lists(fields: [Field], wanted: Str) -> Bool {
  opaque
  any field in fields { field.path == wanted }
}

pub spec fn are_within_or_root(fields: [Field], at: Str) -> Bool {
  every field in fields { path.within_or_root(field.path, at) }
}

// No field has another's path, or is below another.
pub spec fn are_apart(fields: [Field]) -> Bool {
  every one in 0..fields.size {
    every other in 0..fields.size {
      one == other or not path.within(fields[one].path, fields[other].path)
    }
  }
}

// The fields of some of a record's parts, which have these names.
pub spec fn are_children(fields: [Field], at: Str, names: [Text]) -> Bool {
  opaque
  are_apart(fields) and every field in fields {
    any name in names {
      path.is_name(name) and path.within(field.path, path.child_of(at, name))
    }
  }
}

pub proof fn one_more_child(fields: [Field], more: [Field], at: Str, names: [Text], name: Text) {
  require path.is_name(name), not names.has(name)

  claim if are_children(fields, at, names)
      and are_apart(more)
      and are_within_or_root(more, path.child_of(at, name)) {
    are_children(fields + more, at, names + [name])
  }
}
