// The stored values that a recall is to copy, with their paths in order so that they can be
// searched.
import ./path
import ./value { Values }

pub type Changes { pub readonly values: Values, sort_keys: List<Text> }
  claim @sort_keys.is_sorted()
  claim every at, _ in @values { @sort_keys.has(at + ".") }
  claim every key in @sort_keys {
    any at, _ in @values { key == at + "." }
  }

pub fn Changes.new(take values: Values) -> Changes {
  claim identical(result.values, old values)

  var sort_keys = values.map((at, _) => path.sort_key(at))
  sort_keys.sort()
  Changes { values, sort_keys }
}

// It's asked of each record in a List, so it mustn't go through all of the values.
pub fn Changes.has_any_within(self, parent: Str) -> Bool {
  claim result == value.mentions(@values, parent)

  start = path.sort_key(parent)
  first = @sort_keys.partition_point(key => key < start)

  // The proof passes without this step, but takes much longer.
  prove every at, _ in @values { (at + ".").starts_with(start) == path.within(at, parent) }
  @sort_keys.get(first) is some(key) and key.starts_with(start)
}
