// Which values are refused, which field is blamed, and in what words.
import scenes { Recallable, Refusal, Scope, Value }
import /tests/helpers/calls { answer_to }
import /tests/helpers/console { Exotic, Filters, Gain, Preamp, Strip }

test "a value out of range is refused, and nothing at all changes" (before: Strip, saved: Strip) {
  var live = before, stored = scenes.store(saved)
  stored.values["eq.bands.2.gain"] = :whole(18)

  expect scenes.recall(edit live, stored, Scope.full()) fails Refusal { path, reason, range }
    and path == "eq.bands.2.gain"
    and reason == :out_of_range(:whole(18))
    and "{range}" == "-15 to 15"

  expect live == before
}

test "a range includes its ends, and nothing beyond them" {
  gain = each(-17..=17)
  expected = if -15 <= gain <= 15 {
    "recalled"
  } else {
    "eq.bands.0.gain: {gain} is outside its range, -15 to 15"
  }

  expect answer_to(Strip {}, "eq.bands.0.gain", :whole(gain)) == expected
}

test "the range that's named is the field's whole range, whichever limit was passed" {
  gain = each(-1, 61, 256, 1 << 40)
  expect answer_to(Strip {}, "preamp.gain", :whole(gain))
    == "preamp.gain: {gain} is outside its range, 0 to 60"
}

test "floats, decimals, durations and distinct numbers have ranges too" {
  level = each(10.000001, F64.infinity(), 0.0 / 0.0)
  expect answer_to(Strip {}, "fader", :real(level))
    == "fader: {level} is outside its range, -90.0 to 10.0"
  expect answer_to(Exotic {}, "trim", :decimal("18.1"))
    == "trim: 18.1 is outside its range, -18 to 18"
  expect answer_to(Exotic {}, "pitch", :whole(19)) == "pitch: 19 is outside its range, 20 to 20000"
  expect answer_to(Exotic {}, "signed.0", :whole(128))
    == "signed.0: 128 is outside its range, -128 to 127"

  micros = each(49, Int.max_value())
  expect answer_to(Exotic {}, "attack", :microseconds(micros))
    == "attack: {micros}us is outside its range, 50us to 200ms"
}

test "a value is never rounded" {
  expect answer_to(Exotic {}, "trim", :decimal("1.50")) == "recalled"
  expect answer_to(Exotic {}, "trim", :decimal("19.25"))
    == "trim: 19.25 can't be held exactly (its range is -18 to 18)"

  expect answer_to(Exotic {}, "width", :real(0.25)) == "recalled"
  expect answer_to(Exotic {}, "width", :real(0.1)) == "width: 0.1 can't be held exactly"
}

test "a value of another kind is refused" {
  expect answer_to(Strip {}, "eq.on", :whole(1)) == "eq.on: 1 is the wrong kind of value"
  expect answer_to(Strip {}, "fader", :whole(-60))
    == "fader: -60 is the wrong kind of value (its range is -90.0 to 10.0)"

  other = each("trim", "attack", "width")
  expect answer_to(Exotic {}, other, :whole(1)).starts_with("{other}: 1 is the wrong kind of value")

  expect answer_to(Strip {}, "eq.bands.1.shape", :choice("tilt"))
    == "eq.bands.1.shape: there's no choice called tilt"
}

test "a bad value that's out of scope doesn't stop the rest" {
  var live = Strip {}, stored = scenes.store(Strip { fader: -3.0 })
  stored.values["preamp.gain"] = :whole(99)
  _ = scenes.recall(edit live, stored, Scope.of(["fader"]))
  expect live == Strip { fader: -3.0 }
}

test "a rule about two fields is tested on the strip as it would be" {
  before = Strip { filters: Filters { low: 20, high: 100 } }
  stored = scenes.store(Strip { filters: Filters { low: 200, high: 900 } })

  var live = copy before
  expect scenes.recall(edit live, stored, Scope.of(["filters.low"])) fails Refusal {
    path,
    reason,
    ..,
  }
    and path == "filters"
    and reason == :broken_rule("the filters mustn't cross")

  expect live == before

  _ = scenes.recall(edit live, stored, Scope.of(["filters"]))
  expect live.filters == Filters { low: 200, high: 900 }
}

type Detent = Gain where it % 3 == 0
type Quiet = Preamp where it.gain <= 30

data Fussy { label: Text = "", step: Detent = 0, quiet: Quiet = Preamp {}, a: Int = 0, b: Int = 0 }
  where label.size <= 4, a == b

test "a broken rule that isn't a range is named by its source" {
  expect answer_to(Fussy {}, "label", :text("Snare"))
    == "label: the recall would break the rule `label.size <= 4`"

  expect answer_to(Fussy {}, "step", :whole(4))
    == "step: the recall would break the rule `it % 3 == 0`"

  expect answer_to(Fussy {}, "a", :whole(1))
    == "the strip: the recall would break the rule `a == b`"
}

data Pair { gain: Int = 0, ratio: u8 = 1 }
data Joined { gain: Int = 0, ratio: Int = 1 } where -15 <= gain <= 15 and 1 <= ratio <= 20
data Nested { inner: Pair = Pair {} } where -15 <= inner.gain <= 15, inner.ratio <= 20
data Repeated { gains: [Int; 3] = [0; 3] } where every g in gains { -15 <= g <= 15 }
data Listed { pairs: List<Pair> = [Pair {}; 2].list() } where pairs.all(pair => pair.ratio <= 20)

test "a field that's out of range is named, however its range is written" {
  gain = each(i128(-16), 16, 1 << 70)
  problem = "{gain} is outside its range, -15 to 15"
  expect answer_to(Joined {}, "gain", :whole(gain)) == "gain: {problem}"
  expect answer_to(Nested {}, "inner.gain", :whole(gain)) == "inner.gain: {problem}"
  expect answer_to(Repeated {}, "gains.1", :whole(gain)) == "gains.1: {problem}"
}

test "a field is named if it's later in its rule, or is in a List or a refined record" {
  ratio = each(21, 256)
  expect answer_to(Joined {}, "ratio", :whole(ratio))
    == "ratio: {ratio} is outside its range, 1 to 20"
  expect answer_to(Listed {}, "pairs.1.ratio", :whole(ratio))
    == "pairs.1.ratio: {ratio} is outside its range, 0 to 20"
  expect answer_to(Fussy {}, "quiet.gain", :whole(31))
    == "quiet.gain: 31 is outside its range, 0 to 30"
}

pub type Claimed { gain: Int = 0, ratio: Int = 1 }
  claim -15 <= @gain <= 15 and @ratio >= 1

pub Claimed is Recallable { may read, build }

test "a claim gives a range too" {
  expect answer_to(Claimed {}, "gain", :whole(16)) == "gain: 16 is outside its range, -15 to 15"
}

type Tenths = Decimal(1)

// Each field but the last starts at the very end of its range.
data Edges {
  width: F32 = 0.1,
  trim: Tenths = 0.3,
  hold: Duration = 70ms,
  id: Int = (1 << 60) - 1,
  last: F64 = 0.0,
} where width <= 0.1 and trim <= 0.3 and hold <= 70ms and id < 0x1000_0000_0000_0000 and last < 1.0

test "of the fields that share a rule, the one that's outside its range is named" {
  (path, value) = each(
    ("width", Value.real32(0.10000001)),
    ("trim", :decimal("0.4")),
    ("hold", :microseconds(70_001)),
    ("id", :whole(1 << 60)),
    ("last", :real(1.0)),
    ("last", :real(0.0 / 0.0)),
  )

  expect answer_to(Edges {}, path, value).starts_with("{path}: {value} is outside its range")
}

data Trimmed { gains: [Int; 1] = [0], sends: List<Int> = [0], ratio: Int = 1 }
  where gains.all(g => g <= 15) and sends.all(send => send <= 15) and ratio <= 20

test "a stored value that's left out is never blamed" {
  var live = Trimmed {}
  stored = scenes.StoredStrip {
    values: Map.of_pairs([("gains.1", :whole(99)), ("sends.0", :whole(99)), ("ratio", :whole(21))]),
  }

  expect scenes.recall(edit live, stored, Scope.full()) fails Refusal { path: "ratio", .. }
}

const limit = 15

data Named { inner: Pair = Pair {}, gains: [Int; 2] = [0; 2], tags: List<u8> = [], level: Int = 0 }
  where -limit <= inner.gain <= limit and level <= 9,
    every g in gains { g.abs() <= 15 },
    tags.size <= 0 and level >= 0

test "a rule whose range can't be read names the part of the strip that it's about" {
  expect answer_to(Named {}, "inner.gain", :whole(16)).starts_with(
    "inner.gain: the recall would break the rule `-limit <= inner.gain <= limit and level <= 9`"
  )

  expect answer_to(Named {}, "level", :whole(10)) == "level: 10 is outside its range, 0 to 9"
  expect answer_to(Named {}, "gains.1", :whole(16)).starts_with("gains: the recall would break")

  var live = Named {}, stored = scenes.store(Named {})
  stored.values["tags"] = :count(1)
  stored.values["tags.0"] = :whole(1)
  expect scenes.recall(edit live, stored, Scope.full()) fails Refusal { path: "tags", .. }
}

fn Pair.is_tame(self) -> Bool { @gain <= 15 }

type Tame = Pair where it.is_tame() and it.ratio % 2 == 1
data Holder { pair: Tame = Pair {} }

test "a rule that calls a method may be about any of its record" {
  expect answer_to(Holder {}, "pair.gain", :whole(16)).starts_with("pair: the recall would break")
}

data Vague { gain: Int = 0, is_on: Bool = true, tap: Int? = none, inner: Pair = Pair {} }
  where is_on and gain <= 9, tap is none and gain >= -9, 1 <= inner.gain + inner.ratio

test "a rule that isn't a range names the fields that it reads" {
  expect answer_to(Vague {}, "is_on", :flag(false)).starts_with("is_on: the recall would break")
  expect answer_to(Vague {}, "inner.gain", :whole(-1)).starts_with("inner: the recall would break")

  var live = Vague {}, stored = scenes.store(Vague {})
  stored.values["tap"] = :choice("some")
  stored.values["tap.some"] = :whole(1)
  expect scenes.recall(edit live, stored, Scope.full()) fails Refusal { path: "tap", .. }
}

data Crossed { low: u16 = 20, high: u16 = 2000 } where low < high, 20 <= low <= 400
data Tight { filters: Filters = Filters {} } where filters.low <= 400

test "a value that's out of range is named, even if it breaks another rule first" {
  expect answer_to(Crossed {}, "low", :whole(5000)) == "low: 5000 is outside its range, 20 to 400"
  expect answer_to(Tight {}, "filters.low", :whole(30_000))
    == "filters.low: 30000 is outside its range, 0 to 400"
}

data Cuts { cuts: List<Gain> = [0] } where cuts.all(cut => cut <= 0)

test "a rule on a List's items narrows the range in each kind of refusal" {
  cut = each(1, 16)
  expect answer_to(Cuts {}, "cuts.0", :whole(cut)) == "cuts.0: {cut} is outside its range, -15 to 0"
  expect answer_to(Cuts {}, "cuts.0", :flag(true))
    == "cuts.0: true is the wrong kind of value (its range is -15 to 0)"
  expect answer_to(Cuts {}, "cuts", :count(2))
    == "cuts.1: the scene has no value for it (its range is -15 to 0)"
}
