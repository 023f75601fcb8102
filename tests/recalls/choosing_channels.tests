// Channels are chosen in the same way with safes and without them.
import scenes { Recalled, RecalledWithSafes, Safes, Scene, Scope }

data Strip { gain: Int = 0, fader: Int = 0 }

// It's from a console with three channels, and the tests' has two.
fn scene() -> Scene {
  scenes.store_scene([
    Strip { gain: 40, fader: -6 },
    Strip { gain: 30, fader: -3 },
    Strip { gain: 9, fader: 9 },
  ])
}

fn gain_safe() -> Safes<Strip> {
  var safes = Safes<Strip>()
  safes.set(:one_channel(1, "gain"))
  safes
}

test "a channel that's chosen twice has one outcome" {
  var console = [Strip {}; 2]
  expect scenes.recall_scene(edit console, scene(), [1, 1], Scope.full())
    == [:not_chosen, :recalled(Recalled {})]

  expect console == [Strip {}, Strip { gain: 30, fader: -3 }]
}

test "a channel that's chosen twice holds back its safe field once" {
  var console = [Strip {}; 2]
  expect scenes.recall_scene_with_safes(edit console, scene(), [1, 1], Scope.full(), gain_safe())
    == [:not_chosen, :recalled(RecalledWithSafes { held_back: ["gain"] })]

  expect console == [Strip {}, Strip { gain: 0, fader: -3 }]
}

test "choosing no channels changes nothing, with safes or without" {
  var console = [Strip {}; 2]
  expect scenes.recall_scene(edit console, scene(), [], Scope.full()) == [:not_chosen, :not_chosen]
  expect scenes.recall_scene_with_safes(edit console, scene(), [], Scope.full(), gain_safe())
    == [:not_chosen, :not_chosen]

  expect console == [Strip {}; 2]
}

test "the first chosen channel that the console lacks is named, with safes or without" {
  var console = [Strip {}; 2]
  chosen = [0, 5, -1]
  expect scenes.recall_scene(edit console, scene(), chosen, Scope.full()) fails failure
    and "{failure}" == "the console has no channel 5"

  expect scenes.recall_scene_with_safes(
    edit console,
    scene(),
    chosen,
    Scope.full(),
    gain_safe(),
  ) fails failure and "{failure}" == "the console has no channel 5"

  expect console == [Strip {}; 2]
}
