// Why a stored strip can't be recalled.
import type_parts { Rule }
import ./field { Field }
import ./range { Range }
import ./value { Value, Values }

pub type Reason =
  | out_of_range(Value)
  | inexact(Value)  // The field could hold it only by rounding it.
  | wrong_kind(Value)
  | unknown_choice(Text)
  | broken_rule(Text)  // Any other `where`, by its message or its source.
  | missing            // There's no value to give the field, neither stored nor live.

// `range` is the declared range of the field at `path`, whatever the reason.
pub data Refusal { path: Text, reason: Reason, range: Range = Range {} }

Refusal is Shown {
  fn text(self) -> Text {
    subject = if @path.is_empty() { "the strip" } else { @path }
    problem = match @reason {
      :out_of_range(stored) => return "{subject}: {stored} is outside its range, {@range}"
      :inexact(stored) => "{stored} can't be held exactly"
      :wrong_kind(stored) => "{stored} is the wrong kind of value"
      :unknown_choice(name) => "there's no choice called {name}"
      :broken_rule(rule) => "the recall would break the rule `{rule}`"
      :missing => "the scene has no value for it"
    }

    aside = if @range == Range {} { "" } else { " (its range is {@range})" }
    "{subject}: {problem}{aside}"
  }
}

// The refusal for a rule that the type at a path would no longer meet.
pub fn for_rule(rule: Rule, at: Str, changes: Values) -> Refusal {
  path = field.subject(rule, at)
  reason: Reason = if rule.range?.unit == :number and changes.get(path) is some(stored) {
    :out_of_range(stored)
  } else {
    :broken_rule(rule.message else rule.source)
  }

  Refusal { path, reason }
}

// Each type on the way out from a field may narrow its range, so each calls this with its fields.
pub fn Refusal.with_range_from(self, fields: [Field]) -> Refusal {
  refused = fields.first_where(each => each.path == @path) else return self
  Refusal { ..self, range: refused.range }
}
