// A refusal mustn't give a range that includes the value that it refuses.
import ./refusals { outcome }

const rate: F64 = 48000.0
const nyquist = rate / 2.0
const limit = 15

type Frequency = F64 where 20.0 <= it <= nyquist
data Filter { freq: Frequency = 1000.0 }

test "a bound that can't be read is enforced, and its rule is quoted with no range" {
  expect outcome(Filter {}, "freq", :real(24000.0)) == "recalled"
  expect outcome(Filter {}, "freq", :real(30000.0))
    == "freq: the recall would break the rule `20.0 <= it <= nyquist`"
}

data Inner { gain: Int = 0 }
data Joined { gain: Int = 0, ratio: Int = 1 } where -limit <= gain <= limit and ratio >= 1
data Nested { inner: Inner = Inner {} } where -limit <= inner.gain <= limit
data Written { gain: Int = 0, ratio: Int = 1 } where -15 <= gain <= 15 and ratio >= 1

test "so is a constant beside another condition, or for a field further down" {
  expect outcome(Joined {}, "gain", :whole(16))
    == "gain: the recall would break the rule `-limit <= gain <= limit and ratio >= 1`"
  expect outcome(Nested {}, "inner.gain", :whole(16))
    == "inner.gain: the recall would break the rule `-limit <= inner.gain <= limit`"
  expect outcome(Written {}, "gain", :whole(16)) == "gain: 16 is outside its range, -15 to 15"
}

data Gate { hold: Duration = 0s, attack: Duration = 0s } where attack >= 0s

test "a duration that's too long for any field is refused with the limits of a Duration" {
  (most, longest) = (Int.max_value(), "1152921504606846976us")
  expect outcome(Gate {}, "hold", :microseconds(most))
    == "hold: {most}us is outside its range, -{longest} to {longest}"
  expect outcome(Gate {}, "attack", :microseconds(most))
    == "attack: {most}us is outside its range, 0s to {longest}"
}

test "a duration's other refusals give just the range that's declared" {
  too_low = each(-1, Int.min_value())
  expect outcome(Gate {}, "attack", :microseconds(too_low))
    == "attack: {too_low}us is outside its range, at least 0s"
  expect outcome(Gate {}, "hold", :whole(1)) == "hold: 1 is the wrong kind of value"
}
