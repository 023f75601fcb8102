// What a strip's type says about each of its fields.
import type_parts { Rule }
import ./path
import ./range { Range }

pub type Kind = flag | whole | real | decimal | duration | text | choice(List<Text>) | list

// Only a number, a decimal or a duration has a limited range.
pub data Field { path: Text, kind: Kind, range: Range = Range {} }

// Narrows the fields' ranges by the rules of the type that's at a path.
pub fn narrow(edit fields: List<Field>, at: Str, rules: [Rule]) {
  for rule in rules {
    declared = rule.range else continue
    if declared.unit is not :number { continue }

    limited = subject(rule, at)
    for edit field in fields {
      if field.path == limited { field.range.narrow(declared) }
    }
  }
}

// The path of what a rule limits, given the path of the type that has the rule.
pub fn subject(rule: Rule, at: Str) -> Text {
  if rule.range is some(declared) and not declared.part.is_empty() {
    path.child(at, declared.part)
  } else {
    at
  }
}
