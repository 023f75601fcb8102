// Recalling one strip with safes, and which fields count as held back.
import scenes { NegativeChannel, Recallable, RecalledWithSafes, Refusal, Safes, Scope, Value }
import /tests/helpers/console { Exotic }
import /tests/helpers/inserts { Insert }
import /tests/helpers/show { Strip, before, safes_of, saved, sends }

test "a strip is recalled as a given channel" {
  safes = safes_of([:every_channel("preamp"), :one_channel(1, "sends.*.level"), :whole_channel(2)])
  var live = before()
  expect scenes.recall_with_safes(edit live, scenes.store(saved()), Scope.full(), safes, 1)
    == RecalledWithSafes { held_back: ["preamp", "sends.0.level", "sends.1.level"] }

  expect live == Strip { ..saved(), preamp: 20, sends: sends([0, 0, 0], true) }
}

test "a strip can't be recalled as a negative channel" {
  var live = before()
  expect scenes.recall_with_safes(
    edit live,
    scenes.store(saved()),
    Scope.full(),
    Safes<Strip>(),
    -1,
  ) fails NegativeChannel { channel: -1 }

  expect live == before()
}

// What a wholly safe channel holds back from a scene of just these values.
fn held_back<S: Recallable>(start: S, values: [(Text, Value)]) -> List<Text> {
  var live = copy start, safes = Safes<S>()
  safes.set(:whole_channel(0))
  stored = scenes.StoredStrip { values: Map.of_pairs(values) }
  report = scenes.recall_with_safes(edit live, stored, Scope.full(), safes, 0)
  expect report.not_in_scene.is_empty() and report.not_in_strip.is_empty()
  expect "{scenes.store(live)}" == "{scenes.store(start)}"
  report.held_back
}

test "fields are held back in the strip's order, and not the scene's" {
  expect held_back(before(), [("fader", :whole(1)), ("pad", :whole(1)), ("preamp", :flag(true))])
    == ["preamp", "fader"]
}

test "a field isn't held back if the scene has its live value in another form" {
  live = Exotic { trim: 1.5, width: 0.5, ceiling: 0.25 }
  expect held_back(live, [
    ("trim", :decimal("1.50")),
    ("width", :real(0.5)),
    ("ceiling", :real32(0.25)),
  ]).is_empty()

  expect held_back(live, [
    ("trim", :decimal("1.51")),
    ("width", :real(0.5000000001)),
    ("serial", :real(0.0)),
  ]) == ["trim", "width", "serial"]
}

test "a NaN is the same as another, but the two zeros differ" {
  nan = 0.0 / 0.0
  live = Exotic { width: F32(nan), ceiling: nan }
  expect held_back(live, [("width", :real32(F32(-nan))), ("ceiling", :real(-nan))]).is_empty()
  expect held_back(Exotic { width: 0.0 }, [("width", :real32(-0.0)), ("ceiling", :real(-0.0))])
    == ["width", "ceiling"]
}

test "a variant or a List is held back just if the recall would have changed or refused it" {
  delay = ("insert", Value.choice("delay"))
  expect held_back(before(), [delay, ("insert.delay.time", :whole(101))]) == ["insert"]
  expect held_back(before(), [("insert", :choice("reverb"))]) == ["insert"]
  expect held_back(before(), [("groups", :count(1)), ("groups.0", :flag(true))]) == ["groups"]
  expect held_back(before(), [("groups", :count(1 << 50))]) == ["groups"]

  // The live time would be kept, and the rest would be left out.
  expect held_back(before(), [delay, ("insert.delay.mix", :whole(1))]).is_empty()
  expect held_back(before(), [("groups", :count(1)), ("groups.1", :whole(9))]).is_empty()
  expect held_back(before(), [("insert.delay.time", :whole(9)), ("groups.0", :whole(9))]).is_empty()
}

test "a strip that's itself one field can be wholly safe" {
  expect held_back(Insert.delay(time: 1), [("", :choice("delay")), ("delay.time", :whole(2))])
    == [""]
  expect held_back(Insert.delay(time: 1), []).is_empty()
}

data Trim { gain: Int } where gain.abs() <= 15
data Trimmed { trim: Trim, spare: Trim? }

test "no rule is run on a safe field's stored value, so none can panic on it" {
  lowest = Value.whole(Int.min_value())
  expect held_back(Trimmed { trim: Trim { gain: 0 }, spare: Trim { gain: 0 } }, [
    ("trim.gain", lowest),
    ("spare", :choice("some")),
    ("spare.some.gain", lowest),
  ]) == ["trim.gain", "spare"]
}
