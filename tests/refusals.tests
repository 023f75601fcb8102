import scenes { Recallable, Refusal, Scope, Value }
import ./console { Exotic, Filters, Gain, Preamp, Strip }

// Recalls a strip with one value replaced, and returns the refusal's message.
fn outcome<S: Recallable>(strip: S, path: Str, take value: Value) -> Text {
  var live = strip, stored = scenes.store(strip)
  stored.values[path] = value
  _ = scenes.recall(edit live, stored, Scope.full()) catch refusal { return "{refusal}" }
  "recalled"
}

test "a value out of range is refused, and nothing at all changes" (before: Strip, saved: Strip) {
  var live = before, stored = scenes.store(saved)
  stored.values["eq.bands.2.gain"] = :whole(18)

  expect scenes.recall(edit live, stored, Scope.full()) fails Refusal { path, reason, range }
    and path == "eq.bands.2.gain"
    and reason == :out_of_range(:whole(18))
    and "{range}" == "-15 to 15"

  expect live == before
}

test "a range includes its ends, and nothing beyond them" {
  gain = each(-17..=17)
  expected = if -15 <= gain <= 15 {
    "recalled"
  } else {
    "eq.bands.0.gain: {gain} is outside its range, -15 to 15"
  }

  expect outcome(Strip {}, "eq.bands.0.gain", :whole(gain)) == expected
}

test "the range that's named is the field's whole range, whichever limit was passed" {
  gain = each(-1, 61, 256, 1 << 40)
  expect outcome(Strip {}, "preamp.gain", :whole(gain))
    == "preamp.gain: {gain} is outside its range, 0 to 60"
}

test "floats, decimals, durations and distinct numbers have ranges too" {
  level = each(10.000001, F64.infinity(), 0.0 / 0.0)
  expect outcome(Strip {}, "fader", :real(level))
    == "fader: {level} is outside its range, -90.0 to 10.0"
  expect outcome(Exotic {}, "trim", :decimal("18.1"))
    == "trim: 18.1 is outside its range, -18 to 18"
  expect outcome(Exotic {}, "pitch", :whole(19)) == "pitch: 19 is outside its range, 20 to 20000"
  expect outcome(Exotic {}, "signed.0", :whole(128))
    == "signed.0: 128 is outside its range, -128 to 127"

  micros = each(49, Int.max_value())
  expect outcome(Exotic {}, "attack", :microseconds(micros))
    == "attack: {micros}us is outside its range, 50us to 200ms"
}

test "a value is never rounded" {
  expect outcome(Exotic {}, "trim", :decimal("1.50")) == "recalled"
  expect outcome(Exotic {}, "trim", :decimal("19.25"))
    == "trim: 19.25 can't be held exactly (its range is -18 to 18)"

  expect outcome(Exotic {}, "width", :real(0.25)) == "recalled"
  expect outcome(Exotic {}, "width", :real(0.1)) == "width: 0.1 can't be held exactly"
}

test "a value of another kind is refused" {
  expect outcome(Strip {}, "eq.on", :whole(1)) == "eq.on: 1 is the wrong kind of value"
  expect outcome(Strip {}, "fader", :whole(-60))
    == "fader: -60 is the wrong kind of value (its range is -90.0 to 10.0)"

  expect outcome(Strip {}, "eq.bands.1.shape", :choice("tilt"))
    == "eq.bands.1.shape: there's no choice called tilt"
}

test "a bad value that's out of scope doesn't stop the rest" {
  var live = Strip {}, stored = scenes.store(Strip { fader: -3.0 })
  stored.values["preamp.gain"] = :whole(99)
  _ = scenes.recall(edit live, stored, Scope.of(["fader"]))
  expect live == Strip { fader: -3.0 }
}

test "a rule about two fields is tested on the strip as it would be" {
  before = Strip { filters: Filters { low: 20, high: 100 } }
  stored = scenes.store(Strip { filters: Filters { low: 200, high: 900 } })

  var live = copy before
  expect scenes.recall(edit live, stored, Scope.of(["filters.low"])) fails Refusal {
    path,
    reason,
    ..,
  }
    and path == "filters"
    and reason == :broken_rule("the filters mustn't cross")

  expect live == before

  _ = scenes.recall(edit live, stored, Scope.of(["filters"]))
  expect live.filters == Filters { low: 200, high: 900 }
}

type Detent = Gain where it % 3 == 0
type Quiet = Preamp where it.gain <= 30

data Fussy { label: Text = "", step: Detent = 0, quiet: Quiet = Preamp {}, a: Int = 0, b: Int = 0 }
  where label.size <= 4, a == b

test "any other rule is named by its source" {
  expect outcome(Fussy {}, "label", :text("Snare"))
    == "label: the recall would break the rule `label.size <= 4`"

  expect outcome(Fussy {}, "step", :whole(4))
    == "step: the recall would break the rule `it % 3 == 0` (its range is -15 to 15)"

  expect outcome(Fussy {}, "quiet.gain", :whole(31))
    == "quiet: the recall would break the rule `it.gain <= 30`"
  expect outcome(Fussy {}, "a", :whole(1)) == "the strip: the recall would break the rule `a == b`"
}
