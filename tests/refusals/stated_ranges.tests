// A refusal mustn't give a range that includes the value that it refuses.
import scenes { Value }
import time
import /tests/helpers/calls { answer_to }

const rate: F64 = 48000.0
const nyquist = rate / 2.0
const limit = 15

type Frequency = F64 where 20.0 <= it <= nyquist
data Filter { freq: Frequency = 1000.0 }

test "a bound that can't be read is enforced, and its rule is quoted with no range" {
  expect answer_to(Filter {}, "freq", :real(24000.0)) == "recalled"
  expect answer_to(Filter {}, "freq", :real(30000.0))
    == "freq: the recall would break the rule `20.0 <= it <= nyquist`"
}

data Inner { gain: Int = 0 }
data Joined { gain: Int = 0, ratio: Int = 1 } where -limit <= gain <= limit and ratio >= 1
data Nested { inner: Inner = Inner {} } where -limit <= inner.gain <= limit
data Written { gain: Int = 0, ratio: Int = 1 } where -15 <= gain <= 15 and ratio >= 1

test "a constant's bound is quoted if it's beside another condition, or is further down" {
  expect answer_to(Joined {}, "gain", :whole(16))
    == "gain: the recall would break the rule `-limit <= gain <= limit and ratio >= 1`"
  expect answer_to(Nested {}, "inner.gain", :whole(16))
    == "inner.gain: the recall would break the rule `-limit <= inner.gain <= limit`"
  expect answer_to(Written {}, "gain", :whole(16)) == "gain: 16 is outside its range, -15 to 15"
}

data Gate { hold: Duration = 0s, attack: Duration = 0s } where attack >= 0s

test "a duration that's too long for any field is refused with the limits of a Duration" {
  (most, longest) = (Int.max_value(), "1152921504606846976us")
  expect answer_to(Gate {}, "hold", :microseconds(most))
    == "hold: {most}us is outside its range, -{longest} to {longest}"
  expect answer_to(Gate {}, "attack", :microseconds(most))
    == "attack: {most}us is outside its range, 0s to {longest}"
}

test "a duration's other refusals give just the range that's declared" {
  too_low = each(-1, Int.min_value())
  expect answer_to(Gate {}, "attack", :microseconds(too_low))
    == "attack: {too_low}us is outside its range, at least 0s"
  expect answer_to(Gate {}, "hold", :whole(1)) == "hold: 1 is the wrong kind of value"
}

data Narrow { width: F32 = 0.0 } where width < 0.9

test "an F64 that's at an F32's open bound is shown as that bound" {
  expect answer_to(Narrow {}, "width", :real(F64(F32(0.9))))
    == "width: 0.9 is outside its range, below 0.9"
}

// A number as a refusal writes it, with a duration in microseconds.
fn amount(words: Str) -> F64 {
  words.trim_suffix("us").to_float()
    else words.to_inf_or_nan()
    else time.parse_duration(words).map(length => F64(length.micros()))
    else panic("it's a number or a duration")
}

// Reads a range as an engineer would.
fn includes(range: Str, number: F64) -> Bool {
  range.split_text(" and ").all(side => match side.words().list() {
    [low, "to", high] => amount(low) <= number <= amount(high)
    ["at", "least", low] => amount(low) <= number
    ["at", "most", high] => number <= amount(high)
    ["above", low] => amount(low) < number
    ["below", high] => number < amount(high)
    else => true
  })
}

const second = 500ms * 2

type Tenths = Decimal(1)
type Hertz = distinct Int where 20 <= Int(it) <= 200

// Each kind of number has no bound, one, both, and some that can't be read.
data Mixed {
  whole: (Int, u8, i8, Hertz) = (0, 0, 0, 20),
  real: (Frequency, F64, F64) = (20.0, 0.0, 1.0),
  real32: (F32, F32) = (0.0, 20.0),
  decimal: (Tenths, Tenths) = (0, 0),
  duration: [Duration; 5] = [1ms; 5],
  joined: Joined = Joined {},
  nested: Nested = Nested {},
}
  where whole.1 <= limit and whole.2 % 2 == 0,
    real.1 < 0.9 and 0.7 <= real.2 <= 1.1,
    -0.3 < real32.0 < 0.9 and 20.0 <= real32.1 <= F32(nyquist),
    decimal.0 >= 0 and -limit <= decimal.1 <= 200,
    duration[1] >= 0s and duration[2] <= 1s,
    0s < duration[3] <= 200ms and 1ms <= duration[4] <= second

fn expect_no_range_includes(number: Int, real: F64) {
  for field in scenes.fields<Mixed>() {
    stored: List<Value> = match field.kind {
      :whole => [:whole(number)]
      :duration => [:microseconds(number)]
      :decimal => [:decimal("{number % 1_000_000}")]
      else => [:real32(F32(real)), :real(if field.is_f32 { F64(F32(real)) } else { real })]
    }

    for value in stored {
      words = answer_to(Mixed {}, field.path, value)
      if words == "recalled" { continue }

      if words.trim_prefix("{field.path}: ").cut_text(" is outside its range, ")
          is (shown, some(range)) {
        expect not includes(range, amount(shown))
      } else if field.is_f32 and value is :real(wide) and wide.is_nan() {
        expect words.starts_with("{field.path}: NaN can't be held exactly")
      } else {
        expect words.contains("would break the rule") and words.ends_with("`")
      }
    }
  }
}

test "no refusal of any number gives a range that includes it" (number: i32, real: F32) {
  expect_no_range_includes(number, real)
}

test "no refusal of a number at a bound, or far beyond it, gives a range that includes it" {
  for number in [
    Int.min_value(),
    -16,
    -1,
    0,
    16,
    19,
    201,
    256,
    1_000_001,
    1 << 61,
    Int.max_value(),
  ] {
    for real in [-0.3, 0.7, 0.9, 1.1, 19.0, 30000.0] { expect_no_range_includes(number, real) }
  }
}
