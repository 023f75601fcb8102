// The strip and the values that the tests of patterns and safes start from.
import scenes { Safe, Safes }
import ./inserts { Insert }

pub type Preamp = Int where 0 <= it <= 60
pub type Fader = Int where -90 <= it <= 10

pub data Equaliser { on: Bool, low: Int, high: Int } where low < high
pub data Send { level: Int, on: Bool }

pub data Strip {
  preamp: Preamp,
  eq: Equaliser,
  sends: [Send; 3],
  insert: Insert,
  groups: List<Int>,
  fader: Fader,
}

// A later build has four sends, calls the preamp `gain`, and has no `eq.on`.
pub data LaterEqualiser { low: Int, high: Int }

pub data LaterStrip {
  gain: Preamp,
  eq: LaterEqualiser,
  sends: [Send; 4],
  insert: Insert,
  groups: List<Int>,
  fader: Fader,
}

pub fn sends(levels: [Int; 3], on: Bool) -> [Send; 3] {
  [first, second, third] = levels
  [Send { level: first, on }, Send { level: second, on }, Send { level: third, on }]
}

pub fn before() -> Strip {
  Strip {
    preamp: 20,
    eq: Equaliser { on: true, low: 100, high: 1000 },
    sends: sends([0, 0, 0], false),
    insert: :delay(time: 100),
    groups: [1],
    fader: 0,
  }
}

pub fn saved() -> Strip {
  Strip {
    preamp: 40,
    eq: Equaliser { on: false, low: 2000, high: 5000 },
    sends: sends([-10, -20, 0], true),
    insert: :delay(time: 250),
    groups: [2, 3],
    fader: -6,
  }
}

pub fn safes_of(list: [Safe]) -> Safes<Strip> {
  var safes = Safes<Strip>()
  for safe in list { safes.set(safe) }
  safes
}

// Paths and patterns that fit nothing in Strip.
pub const unknown_paths: List<Text> = [
  "groups.*", "insert.*", "se*", "sends.*.gain", "insert.*.time", "*.delay", "fader.*", "*.", ".*",
  "**", "*s", "*.*.*.*", "sends.*.", "sends..*", "*.00", "*.3", "", "groups.0",
]
