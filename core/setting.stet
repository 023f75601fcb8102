// The types that hold a single setting, and have no fields of their own.
import ./field { Kind }
import ./range { Range, between }
import ./value { Value }

pub trait Setting: Owned + Copy {
  kind() -> Kind
  range() -> Range { Range {} }
  value(self) -> Value
}

Bool is Setting {
  fn kind() -> Kind { :flag }
  fn value(self) -> Value { :flag(self) }
}

Text is Setting {
  fn kind() -> Kind { :text }
  fn value(self) -> Value { :text(self) }
}

Duration is Setting {
  fn kind() -> Kind { :duration }
  fn value(self) -> Value { :microseconds(@micros()) }
}

F64 is Setting {
  fn kind() -> Kind { :real }
  fn value(self) -> Value { :real(self) }
}

F32 is Setting {
  fn kind() -> Kind { :real }
  fn value(self) -> Value { :real(self) }
}

Int is Setting {
  fn kind() -> Kind { :whole }
  fn range() -> Range { between(Self.min_value(), Self.max_value()) }
  fn value(self) -> Value { :whole(self) }
}

i8 is Setting {
  fn kind() -> Kind { :whole }
  fn range() -> Range { between(Self.min_value(), Self.max_value()) }
  fn value(self) -> Value { :whole(self) }
}

i16 is Setting {
  fn kind() -> Kind { :whole }
  fn range() -> Range { between(Self.min_value(), Self.max_value()) }
  fn value(self) -> Value { :whole(self) }
}

i32 is Setting {
  fn kind() -> Kind { :whole }
  fn range() -> Range { between(Self.min_value(), Self.max_value()) }
  fn value(self) -> Value { :whole(self) }
}

i128 is Setting {
  fn kind() -> Kind { :whole }
  fn range() -> Range { between(Self.min_value(), Self.max_value()) }
  fn value(self) -> Value { :whole(self) }
}

u8 is Setting {
  fn kind() -> Kind { :whole }
  fn range() -> Range { between(Self.min_value(), Self.max_value()) }
  fn value(self) -> Value { :whole(self) }
}

u16 is Setting {
  fn kind() -> Kind { :whole }
  fn range() -> Range { between(Self.min_value(), Self.max_value()) }
  fn value(self) -> Value { :whole(self) }
}

u32 is Setting {
  fn kind() -> Kind { :whole }
  fn range() -> Range { between(Self.min_value(), Self.max_value()) }
  fn value(self) -> Value { :whole(self) }
}

u64 is Setting {
  fn kind() -> Kind { :whole }
  fn range() -> Range { between(Self.min_value(), Self.max_value()) }
  fn value(self) -> Value { :whole(self) }
}
