// A console of two channels opens a scene from a build whose fields had other names.
import bytes
import json
import scenes { Outcome, Recalled, RecalledWithSafes, Renames, Safes, Scene, Scope }
import /tests/helpers/inserts { Insert }
import /tests/helpers/renamed_build { Strip, Tone }

data OldEqualiser { on: Bool = false, low: Int = 2000, hpf: Int = 80 }

data OldStrip {
  preamp: Int = 40,
  eq: OldEqualiser = OldEqualiser {},
  eq_linked: Bool = true,
  fx: Insert = :delay(time: 250),
  fader: Int = -6,
}

const usual: List<(Str, Str)> = [
  ("preamp", "gain"),
  ("eq", "tone"),
  ("eq.hpf", "low_cut"),
  ("fx", "insert"),
]

const followed = Strip {
  gain: 40,
  low_cut: 80,
  tone: Tone { on: false, low: 2000 },
  eq_linked: true,
  insert: :delay(time: 250),
  fader: -6,
}

const complete: Outcome = :recalled(Recalled {})

fn old_scene() -> Scene { scenes.store_scene([OldStrip {}; 2]) }

fn renamed_scene(scene: Scene, renames: [(Str, Str)] = usual) -> Scene {
  scenes.rename_scene(scene, Renames<Strip>.of(renames))
}

fn cue_both_channels(
  scene: Scene,
  scope: Scope<Strip> = Scope.full(),
) -> (List<Outcome>, [Strip; 2]) {
  var console = [Strip {}; 2]
  outcomes = scenes.recall_scene(edit console, scene, [0, 1], scope)
  (outcomes, console)
}

test "an old scene follows the renames, and still does once it's been saved and loaded" {
  renamed = renamed_scene(old_scene())
  scene = each(
    renamed,
    json.decode<Scene>(json.encode(renamed)),
    bytes.try_decode<Scene>(bytes.encode(renamed)) else panic("it was just encoded"),
  )

  expect cue_both_channels(scene) == ([complete, complete], [followed, followed])
}

test "one stored strip follows the renames" {
  var live = Strip {}
  stored = scenes.rename(scenes.store(OldStrip {}), Renames<Strip>.of(usual))
  expect scenes.recall(edit live, stored, Scope.full()) == Recalled {}
  expect live == followed
}

test "the original scene, or an empty table, recalls only the fields that kept their names" {
  original = old_scene()
  expect renamed_scene(original) != original and original == old_scene()
  expect cue_both_channels(each(original, renamed_scene(original, []))).1
    == [Strip { eq_linked: true, fader: -6 }; 2]
}

test "a scope uses a renamed scene's new paths" {
  expect cue_both_channels(renamed_scene(old_scene()), Scope.of(["tone"]))
    == ([complete, complete], [Strip { tone: followed.tone }; 2])
}

test "a safe uses a renamed scene's new paths" {
  var console = [Strip {}; 2], safes = Safes<Strip>()
  safes.set(:one_channel(1, "gain"))
  scene = renamed_scene(old_scene())
  expect scenes.recall_scene_with_safes(edit console, scene, [0, 1], Scope.full(), safes)
    == [:recalled(RecalledWithSafes {}), :recalled(RecalledWithSafes { held_back: ["gain"] })]

  expect console == [followed, Strip { ..followed, gain: 20 }]
}

test "a refusal uses a renamed scene's new paths" {
  (outcomes, console) =
    cue_both_channels(renamed_scene(scenes.store_scene([OldStrip { preamp: 99 }, OldStrip {}])))
  expect outcomes[0] is :refused(refusal)
    and "{refusal}" == "gain: 99 is outside its range, 0 to 60"

  expect outcomes[1] == complete and console == [Strip {}, followed]
}

test "a report uses a renamed scene's new paths" {
  var scene = old_scene()
  for edit strip in scene.strips {
    _ = strip.values.swap_remove("eq.on")
    strip.values["eq.pad"] = :flag(true)
  }

  report: Outcome = :recalled(Recalled { not_in_scene: ["tone.on"], not_in_strip: ["tone.pad"] })
  expect cue_both_channels(renamed_scene(scene))
    == ([report, report], [Strip { ..followed, tone: Tone { on: true, low: 2000 } }; 2])
}

test "a value doesn't replace one that's stored at its new path" {
  var scene = old_scene()
  for edit strip in scene.strips { strip.values["gain"] = :whole(30) }

  report: Outcome = :recalled(Recalled { not_in_strip: ["preamp"] })
  expect cue_both_channels(renamed_scene(scene))
    == ([report, report], [Strip { ..followed, gain: 30 }; 2])
}

test "the earlier rename wins, whichever value was stored first" {
  var scene = old_scene()
  for edit strip in scene.strips {
    _ = strip.values.swap_remove("preamp")
    strip.values["pre"] = :whole(10)
  }

  scene.strips[0].values["preamp"] = :whole(40)
  expect cue_both_channels(renamed_scene(scene, usual + [("pre", "gain")]))
    == (
      [:recalled(Recalled { not_in_strip: ["pre"] }), complete],
      [followed, Strip { ..followed, gain: 10 }],
    )
}

test "a rename of a path that the scene lacks leaves it as it is" {
  expect json.encode(renamed_scene(old_scene(), [("hum", "low_cut")])) == json.encode(old_scene())
}
