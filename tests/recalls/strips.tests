// Which of one strip's fields a recall changes.
import scenes { Recallable, Scope }
import /tests/helpers/console { Exotic, Strip }

test "the equaliser and fader are recalled, and nothing else" (before: Strip, saved: Strip) {
  var live = before
  _ = scenes.recall(edit live, scenes.store(saved), Scope.of(["eq", "fader"]))
  expect live == Strip { ..before, eq: saved.eq, fader: saved.fader }
}

test "one band's gain is recalled alone" (before: Strip, saved: Strip) {
  var live = before, expected = before
  expected.eq.bands[2].gain = saved.eq.bands[2].gain
  _ = scenes.recall(edit live, scenes.store(saved), Scope.of(["eq.bands.2.gain"]))
  expect live == expected
}

test "the full scope makes the live strip equal the stored one" (before: Strip, saved: Strip) {
  var live = before
  _ = scenes.recall(edit live, scenes.store(saved), Scope.full())
  expect live == saved
}

test "every type of field is recalled exactly" (before: Exotic, saved: Exotic) {
  var live = before
  _ = scenes.recall(edit live, scenes.store(saved), Scope.full())
  expect "{live}" == "{saved}"  // A NaN prints the same, though it doesn't equal itself.
}

test "an empty scope changes nothing" (before: Strip, saved: Strip) {
  var live = before
  _ = scenes.recall(edit live, scenes.store(saved), Scope.of([]))
  expect live == before
}

pub type Guarded { fader: Int, meter: Int = 0 }
pub Guarded is Recallable

test "a record with private fields can opt in" {
  var live = Guarded { fader: 0, meter: 7 }
  _ = scenes.recall(edit live, scenes.store(Guarded { fader: -6 }), Scope.of(["fader"]))
  expect live.fader == -6 and live.meter == 7
}
