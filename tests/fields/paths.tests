// The paths and kinds that are derived from a strip's type.
import scenes
import /tests/helpers/console { Strip }

test "a strip's paths follow its declaration" {
  expect scenes.paths<Strip>() == [
    "name", "preamp.gain", "preamp.phantom", "eq.on",
    "eq.bands.0.gain", "eq.bands.0.shape", "eq.bands.1.gain", "eq.bands.1.shape",
    "eq.bands.2.gain", "eq.bands.2.shape",
    "eq_linked", "filters.low", "filters.high", "fader",
  ]
}

data Matrix { pan: (i8, i8), routes: [[Bool; 2]; 2], spare: [Bool; 0] }

test "tuples and arrays are named by position" {
  expect scenes.paths<Matrix>()
    == ["pan.0", "pan.1", "routes.0.0", "routes.0.1", "routes.1.0", "routes.1.1"]
}

type Decibels = Decimal(1)
type Hertz = distinct u16
type Tap = pre | post

data Mixed { on: Bool, at: Hertz, q: F32, trim: Decibels, hold: Duration, label: Text, tap: Tap }

test "each field says what it holds" {
  expect scenes.fields<Mixed>().map(field => field.kind)
    == [:flag, :whole, :real, :decimal, :duration, :text, :choice(["pre", "post"])]
}

test "the parents' paths are derived too" {
  expect scenes.parent_paths<Strip>()
    == ["preamp", "eq", "eq.bands", "eq.bands.0", "eq.bands.1", "eq.bands.2", "filters"]
}
