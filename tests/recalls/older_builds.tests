// Recalling what another build stored, with no table of renames.
import json
import scenes { Recalled, Refusal, Safes, Scope, StoredStrip }
import /tests/helpers/console { Band, Strip }

// An earlier build of Strip. It had wider gains, two bands, a pad, and no filters. Its fields and
// its shapes were in another order.
type OldGain = Int where -18 <= it <= 18
type OldShape = shelf | bell
data OldBand { shape: OldShape = :bell, gain: OldGain = 0 }
data OldEqualiser { bands: [OldBand; 2] }
data OldPreamp { gain: Int = 30, pad: Bool = true }
data OldStrip { fader: F64 = -5.0, eq: OldEqualiser, preamp: OldPreamp = OldPreamp {} }

fn from_show_file(first_band: OldBand) -> StoredStrip {
  strip = OldStrip { eq: OldEqualiser { bands: [first_band, OldBand {}] } }
  json.decode<StoredStrip>(json.encode(scenes.store(strip)))
}

test "settings that the older build didn't have are left alone" (before: Strip) {
  var live = before, expected = before
  expected.fader = -5.0
  expected.preamp.gain = 30
  expected.eq.bands[0] = Band { gain: 9, shape: :shelf }
  expected.eq.bands[1] = Band { gain: 0, shape: :bell }

  _ = scenes.recall(edit live, from_show_file(OldBand { shape: :shelf, gain: 9 }), Scope.full())
  expect live == expected
}

test "a recall says what didn't match, within its scope" {
  var live = Strip {}
  expect scenes.recall(edit live, from_show_file(OldBand {}), Scope.of(["preamp", "fader"]))
    == Recalled { not_in_scene: ["preamp.phantom"], not_in_strip: ["preamp.pad"] }

  expect scenes.recall(edit live, from_show_file(OldBand {}), Scope.of(["fader"])) == Recalled {}
  expect scenes.recall(edit live, scenes.store(Strip {}), Scope.full()) == Recalled {}
}

test "a gain that only the older build allowed is refused" (before: Strip) {
  var live = copy before
  expect scenes.recall(
    edit live,
    from_show_file(OldBand { gain: -18 }),
    Scope.full(),
  ) fails Refusal { path, range, .. }
    and path == "eq.bands.0.gain"
    and "{range}" == "-15 to 15"

  expect live == before
}

test "a setting that has since become a group isn't guessed at" (before: Strip) {
  var live = copy before
  stored = StoredStrip { values: Map.of_pairs([("filters", :flag(true))]) }
  expect scenes.recall(edit live, stored, Scope.of(["filters"]))
    == Recalled { not_in_scene: ["filters.low", "filters.high"], not_in_strip: ["filters"] }

  expect live == before
}

data FixedSends { sends: [u8; 2] }
data AnySends { sends: List<u8> }

test "the items of an array that has become a List are reported as left out" {
  (sends, unset) = each(
    (List<u8>(), "sends"),
    ([7], "sends sends.0"),
    ([7, 8, 9], "sends sends.0 sends.1 sends.2"),
  )

  var live = AnySends { sends }
  report = scenes.recall(edit live, scenes.store(FixedSends { sends: [1, 2] }), Scope.full())
  expect live.sends == sends
  expect report.not_in_strip == ["sends.0", "sends.1"]
  expect report.not_in_scene.join(" ") == unset
}

test "an array's items are reported as left out if the whole strip has become a List" {
  var live: List<u8> = [7]
  expect scenes.recall(edit live, scenes.store([u8(1)]), Scope.full())
    == Recalled { not_in_scene: ["", "0"], not_in_strip: ["0"] }
}

test "a List that has become an array gives it the items that they share" {
  var live = FixedSends { sends: [7, 8] }
  expect scenes.recall(edit live, scenes.store(AnySends { sends: [1] }), Scope.full())
    == Recalled { not_in_scene: ["sends.1"], not_in_strip: ["sends"] }

  expect live.sends == [1, 8]
}

type Width = F32 where 0.5 <= it <= 2.0
data Limited { width: Width = 1.0 }
data Narrow { width: F32 }
data Wide { width: F64 }

test "a float may have changed its size" (narrow: Narrow) {
  var wide = Wide { width: 1.0 }
  _ = scenes.recall(edit wide, scenes.store(narrow), Scope.full())
  expect "{wide.width}" == "{F64(narrow.width)}"
}

test "a refusal shows an F32 as it was written" {
  var live = Limited {}
  expect scenes.recall(edit live, scenes.store(Narrow { width: 2.7 }), Scope.full()) fails refusal
    and "{refusal}" == "width: 2.7 is outside its range, 0.5 to 2.0"
}

data Tuned { width: F64 = 1.0, gain: Int = 0 } where 0.7 <= width <= 2.0 and gain <= 15
data OldTuned { width: F64, gain: Int }
data Shrunk { width: F32 = 0.0, gain: Int = 0 } where width <= 0.1 and gain <= 15

// The F32 that's nearest to 0.7 is just below it, and the one that's nearest to 0.1 is just above.
test "a float that has changed its size is judged as its field holds it now" {
  var wider = Tuned {}, narrower = Shrunk {}
  expect scenes.recall(edit wider, scenes.store(Narrow { width: 0.7 }), Scope.full()) fails refusal
    and "{refusal}" == "width: 0.699999988079071 is outside its range, 0.7 to 2.0"

  stored = scenes.store(OldTuned { width: F64(F32(0.1)), gain: 16 })
  expect scenes.recall(edit narrower, stored, Scope.full()) fails Refusal { path: "gain", .. }
}

data Faded<T> { x: T, fader: Int = 0 }

const nan = 0.0 / 0.0

test "an F64's NaN is refused for an F32 field, and is held back if that's safe" {
  var live = Faded<F32> { x: F32(nan) }, safes = Safes<Faded<F32>>()
  stored = scenes.store(Faded<F64> { x: nan, fader: -6 })
  expect scenes.recall(edit live, stored, Scope.full()) fails refusal
    and "{refusal}" == "x: NaN can't be held exactly"

  expect live.fader == 0

  safes.set(:every_channel("x"))
  expect scenes.recall_with_safes(edit live, stored, Scope.full(), safes, 0).held_back == ["x"]
  expect live.fader == -6 and live.x.is_nan()
}

test "an F32's NaN is recalled into an F64, and an F64's infinity into an F32" {
  var wide = Faded<F64> { x: 0.0 }, narrow = Faded<F32> { x: 0.0 }
  _ = scenes.recall(edit wide, scenes.store(Faded<F32> { x: F32(nan) }), Scope.full())
  _ = scenes.recall(edit narrow, scenes.store(Faded<F64> { x: -F64.infinity() }), Scope.full())
  expect wide.x.is_nan() and narrow.x == -F32.infinity()
}
