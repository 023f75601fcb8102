// The types that hold a single setting, and have no fields of their own.
import ./field { Kind }
import ./range { Range, between }

pub trait Setting: Owned + Copy {
  kind() -> Kind
  range() -> Range { Range {} }
}

Bool is Setting {
  fn kind() -> Kind { :flag }
}

Text is Setting {
  fn kind() -> Kind { :text }
}

Duration is Setting {
  fn kind() -> Kind { :duration }
}

F64 is Setting {
  fn kind() -> Kind { :real }
}

F32 is Setting {
  fn kind() -> Kind { :real }
}

Int is Setting {
  fn kind() -> Kind { :whole }
  fn range() -> Range { between(Self.min_value(), Self.max_value()) }
}

i8 is Setting {
  fn kind() -> Kind { :whole }
  fn range() -> Range { between(Self.min_value(), Self.max_value()) }
}

i16 is Setting {
  fn kind() -> Kind { :whole }
  fn range() -> Range { between(Self.min_value(), Self.max_value()) }
}

i32 is Setting {
  fn kind() -> Kind { :whole }
  fn range() -> Range { between(Self.min_value(), Self.max_value()) }
}

i128 is Setting {
  fn kind() -> Kind { :whole }
  fn range() -> Range { between(Self.min_value(), Self.max_value()) }
}

u8 is Setting {
  fn kind() -> Kind { :whole }
  fn range() -> Range { between(Self.min_value(), Self.max_value()) }
}

u16 is Setting {
  fn kind() -> Kind { :whole }
  fn range() -> Range { between(Self.min_value(), Self.max_value()) }
}

u32 is Setting {
  fn kind() -> Kind { :whole }
  fn range() -> Range { between(Self.min_value(), Self.max_value()) }
}

u64 is Setting {
  fn kind() -> Kind { :whole }
  fn range() -> Range { between(Self.min_value(), Self.max_value()) }
}
