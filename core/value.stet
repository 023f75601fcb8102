// Stored settings. They don't depend on the strip's type, so one build can read another's.
import bytes { Bytes }
import json { Json }

pub type Value =
  | flag(Bool)
  | whole(i128)
  | real(F64)
  | real32(F32)
  | decimal(Text)  // Its digits, as in "-4.5".
  | microseconds(Int)
  | text(Text)
  | choice(Text)  // The name of a case, so that a later build may add cases or reorder them.
  | count(Size)   // How many items a list has.

Value is Json
Value is Bytes

Value is Shown {
  fn text(self) -> Text {
    match self {
      :flag(is_on) => "{is_on}"
      :whole(number) => "{number}"
      :real(number) => "{number}"
      :real32(number) => "{number}"
      :microseconds(count) => "{count}us"
      :text(text) => "\"{text}\""
      :decimal(words) | :choice(words) => words
      :count(size) => "a list of {size}"
    }
  }
}

// Unlike `==`, it takes a NaN to be the same as another, and -0.0 to differ from 0.0.
pub fn are_same(one: Value, other: Value) -> Bool {
  claim result == identical(one, other)

  match (one, other) {
    (:real(number), :real(second)) => number.bits() == second.bits()
    (:real32(number), :real32(second)) => number.bits() == second.bits()
    else => one == other
  }
}

// Whether it's a variant's, an optional's or a List's, whose contents are stored below its path.
pub fn is_holder(stored: Value) -> Bool { stored is :choice(_) | :count(_) }

// Each value is under its field's path.
pub type Values = Map<Text, Value>

pub spec fn includes(all: Values, few: Values) -> Bool {
  every at, value in few { identical(all.get(at), some(value)) }
}

pub fn add(edit values: Values, at: Str, take value: Value) {
  claim every key: Text { values.has(key) == (key == at or (old values).has(key)) }
  claim every later: Values {
    if includes(later, values) {
      includes(later, old values) and identical(later.get(at), some(old value))
    }
  }

  if values.has(at) { panic("no two fields have the same path") }
  values[at] = value
}

pub spec fn mentions(values: Values, parent: Str) -> Bool {
  any at, _ in values { at == parent or at.starts_with(parent + ".") }
}
