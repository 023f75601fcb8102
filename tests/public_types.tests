// Programs from before there were safes have to build unchanged, and get the same answers. A new
// field or case in any of these types would break one that's written like this.
import scenes { Recalled, Scope }
import /tests/helpers/console { Strip }

test "a scope can be taken apart, compared and used as a key" {
  scope = Scope<Strip>.of(["fader", "eq", "fader"])
  Scope { is_full, paths } = scope
  expect not is_full and paths == ["fader", "eq", "fader"]
  expect Set.of([scope, Scope<Strip>.full(), scope]).size == 2
}

test "a report can be taken apart and printed" {
  var console = [Strip {}]
  outcome = scenes.recall_scene(edit console, scenes.store_scene([Strip {}]), [0], Scope.full())[0]
  expect "{outcome}" == "recalled(Recalled \{ not_in_scene: [], not_in_strip: [] })"
  expect match outcome {
    :recalled(Recalled { not_in_scene, not_in_strip }) => not_in_scene == not_in_strip
    :refused(_) | :not_chosen | :not_stored => false
  }
}
