// The strip and the values that the tests of renames start from.
import ./inserts { Insert }

pub type Gain = Int where 0 <= it <= 60
pub type LowCut = Int where 20 <= it <= 400
pub type Fader = Int where -90 <= it <= 10

pub data Tone { on: Bool = true, low: Int = 100 }

pub data Strip {
  gain: Gain = 20,
  low_cut: LowCut = 20,
  tone: Tone = Tone {},
  eq_linked: Bool = false,
  insert: Insert = :off,
  fader: Fader = 0,
}
