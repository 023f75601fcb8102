// The types that hold a single setting, and have no fields of their own.
import ./field { Kind }

pub trait Setting: Owned + Copy { kind() -> Kind }

Bool is Setting {
  fn kind() -> Kind { :flag }
}

Text is Setting {
  fn kind() -> Kind { :text }
}

Duration is Setting {
  fn kind() -> Kind { :duration }
}

F64 is Setting {
  fn kind() -> Kind { :real }
}

F32 is Setting {
  fn kind() -> Kind { :real }
}

Int is Setting {
  fn kind() -> Kind { :whole }
}

i8 is Setting {
  fn kind() -> Kind { :whole }
}

i16 is Setting {
  fn kind() -> Kind { :whole }
}

i32 is Setting {
  fn kind() -> Kind { :whole }
}

i128 is Setting {
  fn kind() -> Kind { :whole }
}

u8 is Setting {
  fn kind() -> Kind { :whole }
}

u16 is Setting {
  fn kind() -> Kind { :whole }
}

u32 is Setting {
  fn kind() -> Kind { :whole }
}

u64 is Setting {
  fn kind() -> Kind { :whole }
}
