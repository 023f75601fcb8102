// Which plain paths a scope accepts, and which fields they cover.
import scenes { Recallable, Scope, UnknownPath }
import /tests/helpers/console { Strip }

fn covered<S: Recallable>(scope: Scope<S>) -> List<Text> {
  scenes.paths<S>().filter(path => scope.covers(path))
}

test "a field's path covers that field alone" {
  path = each(scenes.paths<Strip>())
  expect covered(Scope<Strip>.of([path])) == [path]
}

test "a parent covers every field below it, and none that only starts with its name" {
  expect covered(Scope<Strip>.of(["eq"])) == [
    "eq.on", "eq.bands.0.gain", "eq.bands.0.shape", "eq.bands.1.gain", "eq.bands.1.shape",
    "eq.bands.2.gain", "eq.bands.2.shape",
  ]
}

data Sends { sends: [(Bool, Int); 12] }

test "send 1 doesn't cover send 10" {
  expect covered(Scope<Sends>.of(["sends.1"])) == ["sends.1.0", "sends.1.1"]
}

test "a scope's paths may overlap, and be in any order" {
  expect covered(Scope<Strip>.of(["fader", "preamp.gain", "preamp", "fader"]))
    == ["preamp.gain", "preamp.phantom", "fader"]
}

test "the full scope covers everything, and an empty one nothing" {
  expect covered(Scope<Strip>.full()) == scenes.paths<Strip>()
  expect covered(Scope<Strip>.of([])).is_empty()
}

test "a path that names nothing is refused" {
  wrong = each("", ".", "e", "EQ", "eq.", ".eq", "eq..on", "eq.bands.3", "eq.bands.01", "fader.x")
  expect Scope<Strip>.of(["fader", wrong]) fails UnknownPath { path } and path == wrong
}

test "a scope can be made from derived paths" {
  chosen = scenes.paths<Strip>().filter(path => path != "preamp.gain")
  expect covered(Scope<Strip>.of(chosen)) == chosen
}

data Mono { gain: Int }
type Channel = mono(Mono) | stereo(Mono, Mono)

test "the empty path names nothing, even if the strip is itself one field" {
  expect Scope<Channel>.of([""]) fails UnknownPath { path: "" }
}

// A scope that covered only a part of a field would recall that part, and not say so.
fn expect_whole_fields<S: Recallable>(saved: S) {
  keys = scenes.store(saved).values.keys()
  for chosen in keys + scenes.parent_paths<S>() + [""] {
    scope = Scope<S>.of([chosen]) catch _ { continue }
    for field in covered(scope) {
      for key in keys {
        if field.is_empty() or key.starts_with("{field}.") { expect scope.covers(key) }
      }
    }
  }
}

data Bus { channel: Channel, gains: List<Int>, trim: Mono? }

test "a scope covers all that its fields hold, whatever the strip's shape" (bus: Bus) {
  expect_whole_fields(bus)
  expect_whole_fields([bus, bus])
  expect_whole_fields(bus.channel)
  expect_whole_fields(bus.gains)
  expect_whole_fields(bus.trim)
}
