// The strip that most of the tests use.

pub type Gain = Int where -15 <= it <= 15
pub type Level = F64 where -90.0 <= it <= 10.0
pub type Shape = bell | shelf | notch

pub data Preamp { gain: u8 = 20, phantom: Bool = false } where gain <= 60
pub data Band { gain: Gain = 0, shape: Shape = :bell }
pub data Equaliser { on: Bool = true, bands: [Band; 3] = [Band {}; 3] }
pub data Filters { low: u16 = 20, high: u16 = 20_000 } where low < high, "the filters mustn't cross"

pub data Strip {
  name: Text = "",
  preamp: Preamp = Preamp {},
  eq: Equaliser = Equaliser {},
  // Its path starts with the equaliser's, though it isn't below it.
  eq_linked: Bool = false,
  filters: Filters = Filters {},
  fader: Level = 0.0,
}
