// An old path may be a parent of this build's fields, or one of them. A table mustn't lose what
// would be recalled without it.
import scenes { Recalled }
import /tests/helpers/calls { recall_renamed }
import /tests/helpers/inserts { Insert }

data Filter { on: Bool = false, freq: Int = 0 }
data Band { gain: Int = 0 }
data Equaliser { on: Bool = false, bands: [Band; 2] = [Band {}; 2] }

data Oldest { hpf: Int, eq: [Band; 2], fader: Int }
data Middle { hpf: Filter, eq: Equaliser, fader: Int }

data Strip {
  hpf: Filter = Filter {},
  eq: Equaliser = Equaliser {},
  fader: Int = 0,
  mute: Bool = false,
}

const wraps: List<(Str, Str)> = [("hpf", "hpf.freq"), ("eq", "eq.bands")]

test "a scene from after a field was wrapped keeps its settings" {
  hpf = Filter { on: true, freq: 120 }
  eq = Equaliser { on: true, bands: [Band { gain: 5 }; 2] }
  expect recall_renamed(Strip {}, Middle { hpf, eq, fader: -6 }, wraps)
    == (Strip { hpf, eq, fader: -6 }, Recalled { not_in_scene: ["mute"] })
}

test "a scene from before keeps them too, however often it's saved and opened" {
  bands = [Band { gain: 3 }; 2]
  expect recall_renamed(Strip {}, Oldest { hpf: 80, eq: bands, fader: -6 }, wraps, each(1..=3))
    == (
      Strip { hpf: Filter { freq: 80 }, eq: Equaliser { bands }, fader: -6 },
      Recalled { not_in_scene: ["hpf.on", "eq.on", "mute"] },
    )
}

data Effect { slot: Insert = :off, bypass: Bool = false }
data OlderRack<T> { fx: T }
data Rack { fx: Effect = Effect {}, mute: Bool = false }

test "a variant that was wrapped keeps what it holds" {
  table = [("fx", "fx.slot")]
  expect recall_renamed(Rack {}, OlderRack { fx: Insert.delay(time: 250) }, table, each(1, 2)).0
    == Rack { fx: Effect { slot: :delay(time: 250) } }

  fx = Effect { slot: :delay(time: 100), bypass: true }
  expect recall_renamed(Rack {}, OlderRack { fx }, table)
    == (Rack { fx }, Recalled { not_in_scene: ["mute"] })
}

data Gain { gain: Int }
data Gains { gain: Int, preamp: Int }
data Input { gain: Int = 0, preamp: Int = 0, mute: Bool = false }

test "a value still moves from one of this build's fields to another" {
  table = [("gain", "preamp")]
  expect recall_renamed(Input {}, Gain { gain: 40 }, table).0 == Input { preamp: 40 }
  expect recall_renamed(Input {}, Gains { gain: 5, preamp: 30 }, table).0
    == Input { gain: 5, preamp: 30 }
}

data Sends<T> { sends: T }
data Routing { sends: [Int; 2] = [0; 2], aux: List<Int> = [] }

test "a List takes its items along from the paths of an array's" {
  table = [("sends", "aux")]
  expect recall_renamed(Routing {}, Sends { sends: [7, 8, 9].list() }, table).0
    == Routing { aux: [7, 8, 9] }
}

test "an array's items have no List to take them along" {
  expect recall_renamed(Routing {}, Sends { sends: [1, 2] }, [("sends", "aux")]).0
    == Routing { sends: [1, 2] }
}
