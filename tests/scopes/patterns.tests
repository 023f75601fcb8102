// What a `*` fits in a scope.
import scenes { Outcome, Recalled, Scope, UnknownPath }
import /tests/helpers/inserts { Insert }
import /tests/helpers/models { spellings }
import /tests/helpers/show { Strip, before, saved, sends, unknown_paths }

fn recall_just(chosen: Str) -> Strip {
  var live = before()
  expect scenes.recall(edit live, scenes.store(saved()), Scope.of([chosen])) == Recalled {}
  live
}

test "a pattern recalls every send's level" {
  expect recall_just("sends.*.level") == Strip { ..before(), sends: sends([-10, -20, 0], false) }
}

test "a star stands for just one name" {
  var expected = before()
  expected.eq.on = false
  expect recall_just("*.on") == expected
}

test "a pattern may fit a parent, but never an item of a List" {
  var expected = before()
  expected.sends[0] = saved().sends[0]
  expect recall_just("*.0") == expected
}

test "a star alone covers every field, with all that it holds" {
  expect recall_just("*") == saved()
}

test "a pattern that fits nothing is refused" {
  wrong = each(unknown_paths)
  expect Scope<Strip>.of(["fader", wrong]) fails UnknownPath { path } and path == wrong
}

test "a star doesn't fit a strip that's itself one field" {
  expect Scope<Insert>.of(["*"]) fails UnknownPath { path: "*" }
  expect Scope<List<Int>>.of(["*"]) fails UnknownPath { path: "*" }
}

test "a pattern doesn't fit a path that only the scene has" {
  var live = before(), stored = scenes.store(saved())
  for extra in ["pad", "eq.pad", "sends.0.pan", "sends.3.level"] {
    stored.values[extra] = :whole(1)
  }

  expect scenes.recall(edit live, stored, Scope.of(["eq.*", "sends.*.level"])) == Recalled {}
  expect scenes.recall(edit live, stored, Scope.of(["sends.*"])).not_in_strip == ["sends.0.pan"]
  expect scenes.recall(edit live, stored, Scope.of(["*"])).not_in_strip
    == ["eq.pad", "sends.0.pan", "sends.3.level"]
}

test "each pattern means what listing the paths that it fits would" {
  named = scenes.paths<Strip>() + scenes.parent_paths<Strip>()
  keys = named + scenes.store(saved()).values.keys() + ["pad", "eq.pad", "sends.3.on", "fader.0"]
  for pattern in keys.flat_map(key => spellings(key)) {
    fitted = named.filter(path => spellings(path).has(pattern))
    if fitted.is_empty() {
      expect Scope<Strip>.of([pattern]) fails UnknownPath { .. }
      continue
    }

    scope = Scope<Strip>.of([pattern])
    listed = Scope<Strip>.of(fitted)
    expect keys.all(key => scope.covers(key) == listed.covers(key))

    expect cue_one_channel(scope) == cue_one_channel(listed)
  }
}

fn cue_one_channel(scope: Scope<Strip>) -> (List<Outcome>, Strip) {
  var console = [before()]
  outcomes = scenes.recall_scene(edit console, scenes.store_scene([saved()]), [0], scope)
  (outcomes, console[0])
}
