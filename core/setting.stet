// The types that hold a single setting, and have no fields of their own.
import ./field { Kind }
import ./range { Range, between }
import ./refusal { Reason }
import ./value { Value }

pub trait Setting: Owned + Copy {
  kind() -> Kind
  range() -> Range { Range {} }
  is_f32() -> Bool { false }

  value(self) -> Value

  // Whether a setting has exactly a stored value.
  spec holds(self, stored: Value) -> Bool { identical(@value(), stored) }

  // It accepts just the values that the type can hold, and doesn't alter them.
  from_value(stored: Value) -> Self fails Reason
    claim if succeeds { result.holds(stored) }
    claim if fails reason { refusal.quotes(reason, some(stored)) }
    claim every exact: Self {
      if exact.holds(stored) { succeeds and identical(result, exact) }
    }
}

Bool is Setting {
  fn kind() -> Kind { :flag }
  fn value(self) -> Value { :flag(self) }

  fn from_value(stored: Value) -> Self fails Reason {
    :flag(is_on) = stored else fail :wrong_kind(stored)
    is_on
  }
}

Text is Setting {
  fn kind() -> Kind { :text }
  fn value(self) -> Value { :text(self) }

  fn from_value(stored: Value) -> Self fails Reason {
    :text(text) = stored else fail :wrong_kind(stored)
    text
  }
}

Duration is Setting {
  fn kind() -> Kind { :duration }
  fn value(self) -> Value { :microseconds(@micros()) }

  fn from_value(stored: Value) -> Self fails Reason {
    :microseconds(count) = stored else fail :wrong_kind(stored)
    Duration.checked_from_micros(count) else fail :out_of_range(stored)
  }
}

F64 is Setting {
  fn kind() -> Kind { :real }
  fn value(self) -> Value { :real(self) }

  spec fn holds(self, stored: Value) -> Bool {
    match stored {
      :real(number) => identical(self, number)
      :real32(number) => identical(self, F64(number))
      else => false
    }
  }

  fn from_value(stored: Value) -> Self fails Reason {
    match stored {
      :real(number) => number
      :real32(number) => F64(number)
      else => fail :wrong_kind(stored)
    }
  }
}

F32 is Setting {
  fn kind() -> Kind { :real }
  fn is_f32() -> Bool { true }
  fn value(self) -> Value { :real32(self) }

  spec fn holds(self, stored: Value) -> Bool {
    match stored {
      :real32(number) => identical(self, number)
      :real(number) => identical(self, F32(number)) and F64(F32(number)) == number
      else => false
    }
  }

  fn from_value(stored: Value) -> Self fails Reason {
    match stored {
      :real32(number) => number
      :real(number) if F64(F32(number)) == number => F32(number)
      :real(_) => fail :inexact(stored)
      else => fail :wrong_kind(stored)
    }
  }
}

Int is Setting {
  fn kind() -> Kind { :whole }
  fn range() -> Range { between(Self.min_value(), Self.max_value()) }
  fn value(self) -> Value { :whole(self) }

  fn from_value(stored: Value) -> Self fails Reason {
    Int.of(whole(stored)) else fail :out_of_range(stored)
  }
}

i8 is Setting {
  fn kind() -> Kind { :whole }
  fn range() -> Range { between(Self.min_value(), Self.max_value()) }
  fn value(self) -> Value { :whole(self) }

  fn from_value(stored: Value) -> Self fails Reason {
    i8.of(whole(stored)) else fail :out_of_range(stored)
  }
}

i16 is Setting {
  fn kind() -> Kind { :whole }
  fn range() -> Range { between(Self.min_value(), Self.max_value()) }
  fn value(self) -> Value { :whole(self) }

  fn from_value(stored: Value) -> Self fails Reason {
    i16.of(whole(stored)) else fail :out_of_range(stored)
  }
}

i32 is Setting {
  fn kind() -> Kind { :whole }
  fn range() -> Range { between(Self.min_value(), Self.max_value()) }
  fn value(self) -> Value { :whole(self) }

  fn from_value(stored: Value) -> Self fails Reason {
    i32.of(whole(stored)) else fail :out_of_range(stored)
  }
}

i128 is Setting {
  fn kind() -> Kind { :whole }
  fn range() -> Range { between(Self.min_value(), Self.max_value()) }
  fn value(self) -> Value { :whole(self) }

  fn from_value(stored: Value) -> Self fails Reason { whole(stored) }
}

u8 is Setting {
  fn kind() -> Kind { :whole }
  fn range() -> Range { between(Self.min_value(), Self.max_value()) }
  fn value(self) -> Value { :whole(self) }

  fn from_value(stored: Value) -> Self fails Reason {
    u8.of(whole(stored)) else fail :out_of_range(stored)
  }
}

u16 is Setting {
  fn kind() -> Kind { :whole }
  fn range() -> Range { between(Self.min_value(), Self.max_value()) }
  fn value(self) -> Value { :whole(self) }

  fn from_value(stored: Value) -> Self fails Reason {
    u16.of(whole(stored)) else fail :out_of_range(stored)
  }
}

u32 is Setting {
  fn kind() -> Kind { :whole }
  fn range() -> Range { between(Self.min_value(), Self.max_value()) }
  fn value(self) -> Value { :whole(self) }

  fn from_value(stored: Value) -> Self fails Reason {
    u32.of(whole(stored)) else fail :out_of_range(stored)
  }
}

u64 is Setting {
  fn kind() -> Kind { :whole }
  fn range() -> Range { between(Self.min_value(), Self.max_value()) }
  fn value(self) -> Value { :whole(self) }

  fn from_value(stored: Value) -> Self fails Reason {
    u64.of(whole(stored)) else fail :out_of_range(stored)
  }
}

fn whole(stored: Value) -> i128 fails Reason {
  :whole(number) = stored else fail :wrong_kind(stored)
  number
}
