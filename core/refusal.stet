// Why a stored strip can't be recalled.
import ./field { Field }
import ./path
import ./range { Range }
import ./rule { Rule }
import ./value { Value, Values }

pub type Reason =
  | out_of_range(Value)
  | inexact(Value)  // The field could hold it only by rounding it.
  | wrong_kind(Value)
  | unknown_choice(Text)
  | broken_rule(Text)  // Any other `where`, by its message or its source.
  | missing            // There's no value to give the field, neither stored nor live.

// `range` is the declared range of the field at `path`, whatever the reason.
pub data Refusal { path: Text, reason: Reason, range: Range = Range {} }

Refusal is Shown {
  fn text(self) -> Text {
    subject = if @path.is_empty() { "the strip" } else { @path }
    problem = match @reason {
      :out_of_range(stored) => @range.describe_outside(stored)
      :inexact(stored) => @with_range("{stored} can't be held exactly")
      :wrong_kind(stored) => @with_range("{stored} is the wrong kind of value")
      :unknown_choice(name) => @with_range("there's no choice called {name}")
      :missing => @with_range("the scene has no value for it")
      // The rule may have a bound that couldn't be read, so the range could include the value.
      :broken_rule(rule) => "the recall would break the rule `{rule}`"
    }

    "{subject}: {problem}"
  }
}

fn Refusal.with_range(self, take problem: Text) -> Text {
  if @range == Range {} { problem } else { "{problem} (its range is {@range})" }
}

// Whether a reason tells the truth about what's stored at its refusal's path.
pub spec fn quotes(reason: Reason, stored: Value?) -> Bool {
  match reason {
    :out_of_range(quoted) | :inexact(quoted) | :wrong_kind(quoted) =>
      identical(stored, some(quoted))
    :unknown_choice(name) => stored is some(:choice(chosen)) and chosen == name
    :missing => stored is none
    :broken_rule(_) => true
  }
}

// A rule that the type at a path would no longer meet, and that type's fields. It only becomes a
// refusal at the top of the strip, since any type on the way out may narrow their ranges.
pub data Breach { rule: Rule, at: Text, fields: List<Field> }

internal fn Breach.narrowed(take self, at: Str, rules: [Rule]) -> Breach {
  var breach = self
  field.narrow(edit breach.fields, at, rules)
  breach
}

// A stored value that's out of range is blamed first, whichever rule it happened to break.
pub fn Breach.refusal(self, changes: Values) -> Refusal {
  claim quotes(result.reason, changes.get(result.path))

  for each in @fields {
    stored = changes.get(each.path) else continue
    if each.range.excludes(stored, each.is_f32) or @rule.is_range_of(each.path, @at) {
      return Refusal { path: each.path, reason: :out_of_range(stored), range: each.range }
    }
  }

  blamed = subject(@rule, @at, @fields)
  range = @fields.first_where(each => each.path == blamed)?.range else Range {}
  Refusal { path: blamed, reason: :broken_rule(@rule.text), range }
}

// The smallest part of the strip that holds every field that a rule is about, leaving out those
// that it only gives a range.
fn subject(broken: Rule, at: Str, fields: [Field]) -> Text {
  // A limit that fits no field is on something else, such as a List's size.
  others = broken.limits.filter(limit => not fields.any(field => limit.applies_to(field.path, at)))

  var found: Text? = none
  for name in broken.mentions + others.map(limit => limit.target) {
    // A name is cut back to the part of it that the strip has, as "label.size" is to "label".
    wanted = path.join(at, name)
    known = fields.map(field => path.common(wanted, field.path)).max_by(each => each.size) else at
    if known == at and not name.is_empty() { continue }
    found = if found is some(earlier) { path.common(earlier, known) } else { known }
  }

  found else at
}

// Each type on the way out from a field may narrow its range, so each calls this with its rules.
internal fn Refusal.narrowed(take self, at: Str, rules: [Rule]) -> Refusal {
  claim result.path == old @path and identical(result.reason, old @reason)

  var refused = self
  rule.narrow(edit refused.range, refused.path, at, rules)
  refused
}
