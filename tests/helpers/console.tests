// The strip that most of the tests use.

pub type Gain = Int where -15 <= it <= 15
pub type Level = F64 where -90.0 <= it <= 10.0
pub type Shape = bell | shelf | notch

pub data Preamp { gain: u8 = 20, phantom: Bool = false } where gain <= 60
pub data Band { gain: Gain = 0, shape: Shape = :bell }
pub data Equaliser { on: Bool = true, bands: [Band; 3] = [Band {}; 3] }
pub data Filters { low: u16 = 20, high: u16 = 20_000 } where low < high, "the filters mustn't cross"

pub data Strip {
  name: Text = "",
  preamp: Preamp = Preamp {},
  eq: Equaliser = Equaliser {},
  // Its path starts with the equaliser's, though it isn't below it.
  eq_linked: Bool = false,
  filters: Filters = Filters {},
  fader: Level = 0.0,
}

pub type Decibels = Decimal(1)
pub type Trim = Decibels where -18 <= it <= 18
pub type Attack = Duration where 50us <= it <= 200ms
pub type Hertz = distinct u16 where 20 <= it <= 20_000

// A field of each type that Strip doesn't have.
pub data Exotic {
  trim: Trim = 0,
  attack: Attack = 10ms,
  pitch: Hertz = 440,
  width: F32 = 1.0,
  ceiling: F64 = 0.0,
  buses: u64 = 0,
  signed: (i8, i16, i32, i128) = (0, 0, 0, 0),
  serial: u32 = 0,
}
