// The range that's listed for a field, for each way of declaring one.
import scenes { Bound, Range, Recallable, Scope }
import /tests/helpers/calls { answer_to }
import /tests/helpers/console { Gain, Strip }

fn range_of<S: Recallable>(path: Str) -> Range {
  scenes.fields<S>().first_where(field => field.path == path)?.range else panic("no such field")
}

fn ranges<S: Recallable>() -> List<Text> { scenes.fields<S>().map(field => "{field.range}") }

test "a range comes from a field's type, or from its record" {
  expect "{range_of<Strip>("eq.bands.2.gain")}" == "-15 to 15"
  expect "{range_of<Strip>("fader")}" == "-90.0 to 10.0"
  expect "{range_of<Strip>("preamp.gain")}" == "0 to 60"
  expect "{range_of<Strip>("filters.low")}" == "0 to 65535"
}

type Cut = Gain where it <= 0
type Loose = Gain where -99 <= it <= 99
type Hertz = distinct Int where 20 <= it <= 20_000
type Positive = F64 where it > 0.0

data Layered { cut: Cut, loose: Loose, hertz: Hertz, gentle: Gain, ratio: Positive }
  where gentle >= -3, gentle <= 3, ratio >= 0.0

test "several ranges on one field leave the tightest" {
  expect ranges<Layered>() == ["-15 to 0", "-15 to 15", "20 to 20000", "-3 to 3", "above 0.0"]
}

const widest = 2.50
type Decibels = Decimal(1)
type Trim = Decibels where -18 <= it <= 18.5
type Width = F32 where 0.1 <= it < widest
type Attack = Duration where 50us <= it <= 1.5s
type Offset = F64 where -2e1 <= it <= 1_000.0
type Label = Text where it.size <= 8

data Varied { trim: Trim, width: Width, attack: Attack, offset: Offset, label: Label }

test "a range may be of decimals, floats or durations" {
  expect ranges<Varied>()
    == ["-18 to 18.5", "at least 0.1 and below 2.5", "50us to 1.5s", "-2e1 to 1000.0", "unlimited"]

  expect range_of<Varied>("attack").low?.amount == 0.00005
  expect range_of<Varied>("offset").low?.amount == -20.0
  expect range_of<Varied>("width").high == Bound { text: "2.5", amount: 2.5, is_open: true }
}

type Early = Duration where -5ms <= it <= 1h
const longest = 2500ms
type Held = Duration where it <= longest

data Timed { early: Early, held: Held }

test "a duration's bound may be negative, or a constant" {
  expect range_of<Timed>("early").low?.amount == -0.005
  expect range_of<Timed>("early").high?.amount == 3600.0
  expect range_of<Timed>("held").high?.amount == 2.5
}

type Release = Duration where 1.5ms <= it <= 4_000ms

data Slow { release: Release }

test "a duration's bound may have underscores" {
  expect ranges<Slow>() == ["1.5ms to 4_000ms"]
  expect range_of<Slow>("release").high?.amount == 4.0
}

data Pair { gain: Int, ratio: u8 }
data Joined { gain: Int, ratio: Int } where -15 <= gain <= 15 and 1 <= ratio <= 20
data Nested { inner: Pair } where -15 <= inner.gain <= 15
data Repeated { gains: [Int; 2] } where every g in gains { -15 <= g <= 15 }
type Gentle = Pair where it.gain is -3..=3 and 10 > it.ratio

test "a rule may give the ranges of several fields, or of those further down" {
  expect ranges<Joined>() == ["-15 to 15", "1 to 20"]
  expect ranges<Nested>() == ["-15 to 15", "0 to 255"]
  expect ranges<Repeated>() == ["-15 to 15", "-15 to 15"]
  expect ranges<Gentle>() == ["-3 to 3", "at least 0 and below 10"]
}

data Either { low: u8, high: u8 } where low <= 5 and high <= 9 or low == high

test "a comparison that doesn't have to hold isn't a range" {
  expect ranges<Either>() == ["0 to 255", "0 to 255"]
}

data Titled { gain: i8, name: Text } where -15 <= gain <= 15 and name != ""
data Rows { rows: [[i8; 1]; 2] } where rows[1].all(g => -15 <= g <= 15)

test "a range is listed beside a condition on text, and for the items of one row" {
  expect ranges<Titled>() == ["-15 to 15", "unlimited"]
  expect ranges<Rows>() == ["-128 to 127", "-15 to 15"]
}

data Stereo { left: i8 = 0, right: i8 = 0 }

fn Stereo.all(self, holds: fn(i8) -> Bool) -> Bool { holds(@left) }

data Panned { pair: Stereo = Stereo {}, gains: [i8; 2] = [0; 2] }
  where pair.all(g => g <= 5), gains.all(g => g <= 5)

test "a record's own `all` gives its fields no range, though a scope's star fits their names" {
  expect ranges<Panned>() == ["-128 to 127", "-128 to 127", "-128 to 5", "-128 to 5"]
  expect answer_to(Panned {}, "pair.right", :whole(6)) == "recalled"

  scope = Scope<Panned>.of(["*.*"])
  expect scenes.paths<Panned>().all(field => scope.covers(field))
}

const rate = 48000.0
const typed_rate: F64 = 48000.0
const nyquist = rate / 2.0
const typed_nyquist = typed_rate / 2.0
const steps: Int = 30
const limit = min(steps / 2, 99)
const doubled = 500ms * 2
const names: List<Text> = ["a", "b"]
const count = names.size

data Read { freq: F64, offset: F64, gain: i8, pan: i8, hold: Duration, fixed: i8 }
  where 20.0 <= freq <= nyquist,
    -typed_rate <= offset <= typed_rate,
    -limit <= gain <= limit + 1,
    pan >= -limit and pan <= limit,
    -longest <= hold <= longest,
    fixed == limit

data Unread { freq: F64, hold: Duration, pick: u8, inner: Pair, halved: F64, gain: i8, wide: i8 }
  where 20.0 <= freq <= typed_nyquist,
    0s <= hold <= doubled,
    pick < count,
    1 <= inner.ratio <= limit,
    20.0 <= halved <= rate / 2.0,
    -limit <= gain <= limit and pick >= 1,
    20 <= Int(wide)

test "the bounds that README.md says are read are listed" {
  expect ranges<Read>() == [
    "20.0 to 24000", "-48000 to 48000", "-15 to 16", "-15 to 15", "-2500ms to 2500ms", "15 to 15",
  ]
}

test "the bounds that README.md says aren't read are left out" {
  expect ranges<Unread>() == [
    "at least 20.0",
    "at least 0s",
    "1 to 255",
    "{Int.min_value()} to {Int.max_value()}",
    "1 to 255",
    "unlimited",
    "-128 to 127",
    "-128 to 127",
  ]
}
