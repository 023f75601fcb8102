// Recalling a scene with safes, and what each channel reports.
import scenes { OutcomeWithSafes, RecalledWithSafes, Safe, Scene, Scope, UnknownChannel }
import /tests/helpers/show { Strip, before, safes_of, saved, sends }

fn scene() -> Scene { scenes.store_scene(List.filled(3, saved())) }

// Recalls all three channels.
fn cue_with_safes(
  stored: Scene,
  safes: [Safe],
  scope: Scope<Strip>,
) -> (List<OutcomeWithSafes>, List<Strip>) {
  var console = List.filled(3, before())
  outcomes = scenes.recall_scene_with_safes(edit console, stored, [0, 1, 2], scope, safes_of(safes))
  (outcomes, console)
}

fn held(held_back: List<Text>) -> OutcomeWithSafes { :recalled(RecalledWithSafes { held_back }) }

const usual: List<Safe> = [
  :every_channel("preamp"),
  :one_channel(1, "sends.*.level"),
  :whole_channel(2),
]

test "safes beat the full scope" {
  (outcomes, console) = cue_with_safes(scene(), usual, Scope.full())
  expect console == [
    Strip { ..saved(), preamp: 20 },
    Strip { ..saved(), preamp: 20, sends: sends([0, 0, 0], true) },
    before(),
  ]

  expect outcomes == [
    held(["preamp"]),
    held(["preamp", "sends.0.level", "sends.1.level"]),
    held([
      "preamp", "eq.on", "eq.low", "eq.high", "sends.0.level", "sends.0.on", "sends.1.level",
      "sends.1.on", "sends.2.on", "insert", "groups", "fader",
    ]),
  ]
}

test "only what's in scope is held back" {
  (outcomes, console) = cue_with_safes(scene(), usual, Scope.of(["fader"]))
  expect console == [Strip { ..before(), fader: -6 }, Strip { ..before(), fader: -6 }, before()]
  expect outcomes == [held([]), held([]), held(["fader"])]
}

test "a bad value refuses nothing where it's safe" {
  var damaged = scene()
  for edit strip in damaged.strips { strip.values["preamp"] = :whole(99) }

  (outcomes, console) = cue_with_safes(damaged, [:one_channel(0, "preamp")], Scope.full())
  expect console == [Strip { ..saved(), preamp: 20 }, before(), before()]
  expect outcomes[0] == held(["preamp"])
  expect outcomes[1] is :refused(refusal)
    and "{refusal}" == "preamp: 99 is outside its range, 0 to 60"
}

test "a safe can get a strip refused, by a rule about several fields" {
  (outcomes, console) =
    cue_with_safes(scene(), [:one_channel(0, "eq.high"), :one_channel(1, "eq")], Scope.full())
  expect console == [before(), Strip { ..saved(), eq: before().eq }, saved()]
  expect outcomes[0] is :refused(refusal) and refusal.reason == :broken_rule("low < high")
  expect outcomes[1..] == [held(["eq.on", "eq.low", "eq.high"]), held([])]
}

test "a safe on a channel that the console lacks does nothing" {
  (outcomes, console) =
    cue_with_safes(scene(), [:one_channel(7, "eq"), :whole_channel(3)], Scope.full())
  expect outcomes.all(outcome => outcome == held([])) and console.all(strip => strip == saved())
}

test "nothing that's safe is reported as missing from the scene or the strip" {
  var older = scene()
  for edit strip in older.strips {
    _ = strip.values.swap_remove("eq.on")
    strip.values["eq.pad"] = :flag(true)
  }

  (outcomes, _) =
    cue_with_safes(older, [:one_channel(1, "eq"), :one_channel(2, "eq.*")], Scope.full())
  expect outcomes == [
    :recalled(RecalledWithSafes { not_in_scene: ["eq.on"], not_in_strip: ["eq.pad"] }),
    held(["eq.low", "eq.high"]),
    // A pattern is just a listing of this build's paths.
    :recalled(RecalledWithSafes { not_in_strip: ["eq.pad"], held_back: ["eq.low", "eq.high"] }),
  ]
}

test "a wholly safe channel counts as recalled only if it's chosen and the scene has it" {
  var console = List.filled(3, before())
  safes = safes_of([:whole_channel(0), :whole_channel(1), :whole_channel(2)])
  short = scenes.store_scene([before(), saved()])
  expect scenes.recall_scene_with_safes(edit console, short, [2, 0], Scope.full(), safes)
    == [held([]), :not_chosen, :not_stored]

  expect console.all(strip => strip == before())
}

test "choosing a channel that the console lacks stops the recall before it starts" {
  var console = [before(), before()]
  wrong = each(-1, 2)
  expect scenes.recall_scene_with_safes(
    edit console,
    scene(),
    [0, wrong],
    Scope.full(),
    safes_of(usual),
  ) fails UnknownChannel { channel } and channel == wrong

  expect console == [before(), before()]
}
