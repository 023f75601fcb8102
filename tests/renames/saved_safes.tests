// A show's saved safes are opened by a build that has moved their fields.
import json
import scenes { RecalledWithSafes, Renames, Safe, Safes, Scope, StoredSafes, UnknownSafes }
import /tests/helpers/calls { load_renamed, safe_fields }

data OldPreamp { gain: Int = 40, phantom: Bool = true }
data OldStrip { preamp: OldPreamp = OldPreamp {}, mic_trim: Int = 3, fader: Int = -6 }

data Preamp { gain: Int = 0 }
data Strip { preamp: Preamp = Preamp {}, phantom: Bool = false, trim: Int = 0, fader: Int = 0 }

const usual: List<(Str, Str)> = [("preamp.phantom", "phantom"), ("mic_trim", "trim")]

test "an old scene doesn't switch on phantom power that has moved out of a safe preamp" {
  safes = load_renamed<Strip>([:every_channel(each("preamp", "preamp.*"))], usual)
  stored = scenes.rename(scenes.store(OldStrip {}), Renames<Strip>.of(usual))

  var live = Strip {}
  report = scenes.recall_with_safes(edit live, stored, Scope.full(), safes, 0)
  expect live == Strip { trim: 3, fader: -6 }
  expect report == RecalledWithSafes { held_back: ["preamp.gain", "phantom"] }
}

test "each safe follows its fields on its own channels" {
  preamp = each("preamp", "preamp.*")
  safes = load_renamed<Strip>([:one_channel(0, preamp), :every_channel("mic_trim")], usual)
  expect safes.list()
    == [:one_channel(0, preamp), :one_channel(0, "phantom"), :every_channel("trim")]

  var console = [Strip {}; 2]
  scene = scenes.rename_scene(scenes.store_scene([OldStrip {}; 2]), Renames<Strip>.of(usual))
  expect scenes.recall_scene_with_safes(edit console, scene, [0, 1], Scope.full(), safes) == [
    :recalled(RecalledWithSafes { held_back: ["preamp.gain", "phantom", "trim"] }),
    :recalled(RecalledWithSafes { held_back: ["trim"] }),
  ]

  expect console
    == [Strip { fader: -6 }, Strip { preamp: Preamp { gain: 40 }, phantom: true, fader: -6 }]
}

test "a safe that still covers nothing fails the load, and is listed as it was saved" {
  wrong = each(Safe.one_channel(1, "hum"), :one_channel(-1, "mic_trim"), :every_channel(""))
  expect load_renamed<Strip>(
    [:one_channel(0, "preamp"), :every_channel("mic_trim"), wrong],
    usual,
  ) fails UnknownSafes { safes } and safes == [wrong]
}

data Band { gain: Int, q: Int }
data Tone<n> { bands: [Band; n] }
data Toned<n> { tone: Tone<n> }

test "a pattern follows its array, and is the same once it's been saved and opened again" {
  table = [("eq", "tone.bands")]
  once = load_renamed<Toned<2>>([:every_channel("eq.*.gain")], table)
  twice = load_renamed<Toned<2>>(json.decode<StoredSafes>(json.encode(once.store())).safes, table)

  channel = each(0, 1, 127)
  expect safe_fields(once, channel) == ["tone.bands.0.gain", "tone.bands.1.gain"]
  expect safe_fields(twice, channel) == safe_fields(once, channel)
}

test "a parent or a pattern that has moved still covers what a later build adds" {
  (before, after) = each(("eq", "tone.bands"), ("eq.*.gain", "tone.bands.*.gain"))
  safes = load_renamed<Toned<2>>([:every_channel(before)], [("eq", "tone.bands")])
  expect safes.list() == [:every_channel(after)]
  expect Safes<Toned<3>>.load(safes.store()).is_safe(0, "tone.bands.2.gain")
}

test "a safe on an old path that's still in use protects both fields" {
  expect safe_fields(load_renamed<Strip>([:every_channel("fader")], [("fader", "trim")]), 0)
    == ["trim", "fader"]
}

data Optioned { preamp: Preamp, dynamics: Preamp? }

test "a pattern stops covering a record that has become an optional" {
  expect safe_fields(load_renamed<Optioned>([:every_channel("*.gain")], [("comp", "dynamics")]), 0)
    == ["preamp.gain"]
}

data Shelves { on: Bool, low: Int, high: Int }
data Split { tone: Shelves, low_cut: Int }

test "a safe whose fields were split up is listed field by field, and each is cleared by itself" {
  table = [("eq", "tone"), ("eq.low", "low_cut")]
  var safes = load_renamed<Split>([:one_channel(3, "eq"), :whole_channel(1)], table)
  expect safes.list() == [
    :one_channel(3, "tone.on"),
    :one_channel(3, "tone.high"),
    :one_channel(3, "low_cut"),
    :whole_channel(1),
  ]

  expect not safes.clear(:one_channel(3, "eq"))
  expect safes.clear(:one_channel(3, "tone.on"))
  expect safe_fields(safes, 3) == ["tone.high", "low_cut"]
}
