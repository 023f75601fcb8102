// An old path may be a parent of this build's fields, or one of them. A table mustn't lose what
// would be recalled without it.
import scenes { Recalled, Renames, Scope, StoredStrip }
import /tests/helpers/calls { recall_renamed }
import /tests/helpers/inserts { Insert }
import /tests/helpers/renamed_build { Tone }

data Filter { on: Bool = false, freq: Int = 0 }
data Band { gain: Int = 0 }
data Equaliser { on: Bool = false, bands: [Band; 2] = [Band {}; 2] }

data Oldest { hpf: Int, eq: [Band; 2], fader: Int }
data Middle { hpf: Filter, eq: Equaliser, fader: Int }

data Strip {
  hpf: Filter = Filter {},
  eq: Equaliser = Equaliser {},
  fader: Int = 0,
  mute: Bool = false,
}

const wraps: List<(Str, Str)> = [("hpf", "hpf.freq"), ("eq", "eq.bands")]

test "a scene from after a field was wrapped keeps its settings" {
  hpf = Filter { on: true, freq: 120 }
  eq = Equaliser { on: true, bands: [Band { gain: 5 }; 2] }
  expect recall_renamed(Strip {}, Middle { hpf, eq, fader: -6 }, wraps)
    == (Strip { hpf, eq, fader: -6 }, Recalled { not_in_scene: ["mute"] })
}

test "a scene from before a field was wrapped keeps its settings, however often it's opened" {
  bands = [Band { gain: 3 }; 2]
  expect recall_renamed(Strip {}, Oldest { hpf: 80, eq: bands, fader: -6 }, wraps, each(1..=3))
    == (
      Strip { hpf: Filter { freq: 80 }, eq: Equaliser { bands }, fader: -6 },
      Recalled { not_in_scene: ["hpf.on", "eq.on", "mute"] },
    )
}

data Effect { slot: Insert = :off, bypass: Bool = false }
data OlderRack<T> { fx: T }
data Rack { fx: Effect = Effect {}, mute: Bool = false }

test "a variant that was wrapped keeps what it holds" {
  table = [("fx", "fx.slot")]
  expect recall_renamed(Rack {}, OlderRack { fx: Insert.delay(time: 250) }, table, each(1, 2)).0
    == Rack { fx: Effect { slot: :delay(time: 250) } }

  fx = Effect { slot: :delay(time: 100), bypass: true }
  expect recall_renamed(Rack {}, OlderRack { fx }, table)
    == (Rack { fx }, Recalled { not_in_scene: ["mute"] })
}

data Gain { gain: Int }
data Gains { gain: Int, preamp: Int }
data Input { gain: Int = 0, preamp: Int = 0, mute: Bool = false }

test "a value still moves from one of this build's fields to another" {
  table = [("gain", "preamp")]
  expect recall_renamed(Input {}, Gain { gain: 40 }, table).0 == Input { preamp: 40 }
  expect recall_renamed(Input {}, Gains { gain: 5, preamp: 30 }, table).0
    == Input { gain: 5, preamp: 30 }
}

data Sends<T> { sends: T }
data Routing { sends: [Int; 2] = [0; 2], aux: List<Int> = [] }

test "a List takes its items along from the paths of an array's" {
  table = [("sends", "aux")]
  expect recall_renamed(Routing {}, Sends { sends: [7, 8, 9].list() }, table).0
    == Routing { aux: [7, 8, 9] }
}

test "an array's items have no List to take them along" {
  expect recall_renamed(Routing {}, Sends { sends: [1, 2] }, [("sends", "aux")]).0
    == Routing { sends: [1, 2] }
}

// The console puts every scene through the table, including those that this build stored. A full
// recall has to give back the stored strip all the same.
data Stage { level: Int = 0, on: Bool = false }

data Crowded {
  gain: Stage = Stage {},
  eq: Stage = Stage {},
  tone: Tone = Tone {},
  fx: Insert = :off,
  insert: Insert = :off,
  gate: Tone? = none,
  groups: List<u8> = [],
  buses: List<u8> = [],
}

const named: List<Text> = scenes.paths<Crowded>() + scenes.parent_paths<Crowded>()
const old_paths: List<Text> = named + ["fx.delay", "fx.delay.time", "gate.some", "groups.1"]

const busy = Crowded {
  gain: Stage { level: 1, on: true },
  eq: Stage { level: 2, on: true },
  fx: :delay(time: 3),
  gate: Tone { low: 4 },
  groups: [5, 6],
  buses: [7],
}

test "no rename disturbs a strip that this build stored" {
  for old_path in old_paths {
    for new_path in named {
      var live = Crowded {}
      stored = scenes.rename(scenes.store(busy), Renames<Crowded>.of([(old_path, new_path)]))
      expect scenes.recall(edit live, stored, Scope.full()) == Recalled {}
      expect live == busy
    }
  }
}

test "a rename whose old path is still in use moves an older scene's value" {
  var live = Crowded {}
  older = StoredStrip { values: Map.of_pairs([("gain", :whole(40))]) }
  stored = scenes.rename(older, Renames<Crowded>.of([("gain", "gain.level")]))
  _ = scenes.recall(edit live, stored, Scope.full())
  expect live == Crowded { gain: Stage { level: 40 } }
}

test "a strip that lacks a field, or has another, is from another build and follows the table" {
  var stored = scenes.store(busy)
  match each(0..3) {
    0 => _ = stored.values.swap_remove("tone.on")
    1 => stored.values["pad"] = :flag(true)
    else => stored.values["eq.pad"] = :flag(true)
  }

  renamed = scenes.rename(stored, Renames<Crowded>.of([("fx.delay", "tone")]))
  expect renamed.values.get("tone.time") == :whole(3) and not renamed.values.has("fx.delay.time")
}
