// What a strip's type says about each of its fields.
import ./path
import ./range { Range }
import ./rule { Rule }

pub type Kind = flag | whole | real | decimal | duration | text | choice(List<Text>) | list

// Only a number, a decimal or a duration has a limited range.
pub data Field { path: Text, kind: Kind, range: Range = Range {} }

// Narrows the fields' ranges by the rules of the type that's at a path.
pub fn narrow(edit fields: List<Field>, at: Str, rules: [Rule]) {
  for rule in rules {
    for limit in rule.limits {
      pattern = path.join(at, limit.pattern)
      for edit field in fields {
        if path.matches(field.path, pattern) { field.range.narrow(limit.range) }
      }
    }
  }
}
