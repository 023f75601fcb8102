// Which of a console's channels a recall changes.
import json
import scenes { Recalled, Scene, Scope, UnknownChannel }
import /tests/helpers/console { Strip }

test "the equaliser and fader are recalled on the first eight channels" (
  before: [Strip; 10],
  saved: [Strip; 10],
) {
  var console = before
  scene = json.decode<Scene>(json.encode(scenes.store_scene(saved)))
  outcomes =
    scenes.recall_scene(edit console, scene, [0, 1, 2, 3, 4, 5, 6, 7], Scope.of(["eq", "fader"]))

  for channel in 0..8 {
    expect outcomes[channel] == :recalled(Recalled {})
    expect console[channel]
      == Strip { ..before[channel], eq: saved[channel].eq, fader: saved[channel].fader }
  }

  expect outcomes[8..] == [:not_chosen, :not_chosen]
  expect console[8..] == before[8..]
}

test "a refused strip doesn't stop the others" (before: [Strip; 3], saved: [Strip; 3]) {
  var console = before, scene = scenes.store_scene(saved)
  scene.strips[1].values["fader"] = :real(12.0)

  outcomes = scenes.recall_scene(edit console, scene, [2, 1, 0, 1], Scope.full())
  expect outcomes[1] is :refused(refusal) and refusal.path == "fader"
  expect console == [saved[0], before[1], saved[2]]
}

test "a channel that the scene lacks is left alone" (before: [Strip; 2], saved: Strip) {
  var console = before
  expect scenes.recall_scene(edit console, scenes.store_scene([saved]), [0, 1], Scope.full())
    == [:recalled(Recalled {}), :not_stored]

  expect console == [saved, before[1]]
}

test "a channel that the console lacks stops the recall before it starts" (
  before: [Strip; 2],
  saved: [Strip; 3],
) {
  var console = copy before
  wrong = each(-1, 2)
  expect scenes.recall_scene(
    edit console,
    scenes.store_scene(saved),
    [0, wrong],
    Scope.full(),
  ) fails UnknownChannel { channel } and channel == wrong

  expect console == before
}
