// The stored values that a recall is to copy, with an index of the paths above them.
import ./path
import ./value { Values }

pub type Changes { pub readonly values: Values, parents: Set<Text> }
  claim every parent: Text { @parents.has(parent) == is_parent(@values, parent) }

pub fn Changes.new(take values: Values) -> Changes {
  claim identical(result.values, old values)

  var parents = Set<Text>()
  for at, _ in values { path.add_parents(edit parents, at) }
  Changes { values, parents }
}

// It's asked of each record in a List, so it mustn't go through all of the values.
pub fn Changes.has_any_within(self, parent: Str) -> Bool {
  claim result == value.mentions(@values, parent)

  @values.has(parent) or @parents.has(parent)
}

spec fn is_parent(values: Values, parent: Str) -> Bool {
  any at, _ in values { at.starts_with(parent + ".") }
}
