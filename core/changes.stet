// The stored values that a recall is to copy, with their paths in order so that they can be
// searched.
import ./value { Values }

pub type Changes { pub readonly values: Values, paths: List<Text> }
  claim @paths.is_sorted()
  claim every at: Text { @paths.has(at) == @values.has(at) }

pub fn Changes.new(take values: Values) -> Changes {
  claim identical(result.values, old values)

  var paths = values.keys()
  paths.sort()
  Changes { values, paths }
}

// It's asked of each record in a List, so it mustn't go through all of the values.
pub fn Changes.has_any_within(self, parent: Str) -> Bool {
  claim result == value.mentions(@values, parent)

  // The paths that start with a prefix come first among those that aren't before it.
  prefix = parent + "."
  first = @paths.partition_point(at => at < prefix)
  @values.has(parent) or @paths.get(first) is some(at) and at.starts_with(prefix)
}
