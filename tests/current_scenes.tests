// The console puts every scene through the table, including those that this build stored. An old
// path may still be in use, and a full recall has to give back the stored strip all the same.
import scenes { Recalled, Renames, Scope, StoredStrip }
import /tests/helpers/inserts { Insert }
import /tests/helpers/renamed_build { Tone }

data Gain { level: Int = 0, on: Bool = false }

data Strip {
  gain: Gain = Gain {},
  eq: Gain = Gain {},
  tone: Tone = Tone {},
  fx: Insert = :off,
  insert: Insert = :off,
  gate: Tone? = none,
  groups: List<u8> = [],
  buses: List<u8> = [],
}

const named: List<Text> = scenes.paths<Strip>() + scenes.parent_paths<Strip>()
const old_paths: List<Text> = named + ["fx.delay", "fx.delay.time", "gate.some", "groups.1"]

const busy = Strip {
  gain: Gain { level: 1, on: true },
  eq: Gain { level: 2, on: true },
  fx: :delay(time: 3),
  gate: Tone { low: 4 },
  groups: [5, 6],
  buses: [7],
}

test "no rename disturbs a strip that this build stored" {
  for old_path in old_paths {
    for new_path in named {
      var live = Strip {}
      stored = scenes.rename(scenes.store(busy), Renames<Strip>.of([(old_path, new_path)]))
      expect scenes.recall(edit live, stored, Scope.full()) == Recalled {}
      expect live == busy
    }
  }
}

test "a rename whose old path is still in use moves an older scene's value" {
  var live = Strip {}
  older = StoredStrip { values: Map.of_pairs([("gain", :whole(40))]) }
  stored = scenes.rename(older, Renames<Strip>.of([("gain", "gain.level")]))
  _ = scenes.recall(edit live, stored, Scope.full())
  expect live == Strip { gain: Gain { level: 40 } }
}

test "a strip that lacks a field, or has another, is from another build and follows the table" {
  var stored = scenes.store(busy)
  match each(0..3) {
    0 => _ = stored.values.swap_remove("tone.on")
    1 => stored.values["pad"] = :flag(true)
    else => stored.values["eq.pad"] = :flag(true)
  }

  renamed = scenes.rename(stored, Renames<Strip>.of([("fx.delay", "tone")]))
  expect renamed.values.get("tone.time") == :whole(3) and not renamed.values.has("fx.delay.time")
}
