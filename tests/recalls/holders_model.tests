// Compares recalls of damaged scenes with a plain model of a strip whose contents vary. The model
// follows NOTES.md, and has each path, limit and default written by hand.
import scenes { Reason, Recalled, Refusal, Scope, Value }
import /tests/helpers/console { Gain }
import /tests/helpers/inserts { Gate, RackInsert }
import /tests/helpers/models { is_chosen, summary }

data Rack { insert: RackInsert, trim: Gain?, gates: List<Gate>, sends: List<i8>, pan: (i8, i8) }
  where every send in sends { send <= 60 } and -9 <= pan.0

type Model {
  stored: Map<Text, Value>,  // Just the values that are in scope.
  used: Set<Text> = Set(),
  refusals: List<Text> = [],  // Each that would be right.
}

fn Model.read(edit self, path: Str) -> Value? {
  value = try @stored.get(path)
  @used.add(path)
  value
}

fn Model.refuse(edit self, path: Str, reason: Reason, range: Str = "unlimited") {
  @refusals.push(summary(path, reason, range))
}

// What these return doesn't matter once there's a refusal.
fn Model.number(edit self, path: Str, live: Int?, low: Int, high: Int) -> Int {
  reason: Reason = match @read(path) {
    some(:whole(number)) if low <= number <= high => return Int(number)
    some(:whole(number)) => :out_of_range(:whole(number))
    some(other) => :wrong_kind(other)
    none if live is some(kept) => return kept
    none => :missing
  }

  @refuse(path, reason, "{low} to {high}")
  0
}

fn Model.choice(edit self, path: Str, names: [Str]) -> Text? {
  match try @read(path) {
    :choice(name) if names.has(name) => return name
    :choice(name) => @refuse(path, :unknown_choice(name))
    other => @refuse(path, :wrong_kind(other))
  }

  none
}

fn Model.count(edit self, path: Str) -> Int? {
  match try @read(path) {
    :count(size) => return size
    other => @refuse(path, :wrong_kind(other))
  }

  none
}

fn Model.gate(edit self, path: Str, live: Gate?) -> Gate {
  is_stored = @stored.any((at, _) => is_chosen(at, [Text(path)]))
  start: Gate? = if live is none and is_stored { Gate { threshold: 0, hold: 50 } } else { live }
  Gate {
    threshold: Gain(@number("{path}.threshold", start?.threshold, -15, 15)),
    hold: u8(@number("{path}.hold", start?.hold, 0, 255)),
  }
}

fn Model.insert(edit self, live: RackInsert) -> RackInsert {
  match @choice("insert", ["off", "gate", "delay"]) {
    none => live
    "off" => :off
    "gate" => :gate(@gate("insert.gate", if live is :gate(gate) { gate } else { none }))
    else => {
      delay: (u16, u8)? = if live is :delay(time, mix) { (time, mix) } else { none }
      :delay(
        time: u16(@number("insert.delay.time", delay?.0, 0, 65_535)),
        mix: u8(@number("insert.delay.mix", delay?.1, 0, 255)),
      )
    }
  }
}

fn Model.rack(edit self, live: Rack) -> Rack {
  insert = @insert(live.insert)
  trim: Gain? = match @choice("trim", ["none", "some"]) {
    none => live.trim
    "none" => none
    else => Gain(@number("trim.some", live.trim, -15, 15))
  }

  var gates = copy live.gates, sends = copy live.sends
  if @count("gates") is some(size) {
    gates = List.filled_by(min(size, longest), at => @gate("gates.{at}", live.gates.get(at)))
  }

  if @count("sends") is some(size) {
    sends = List.filled_by(
      min(size, longest),
      at => i8(@number("sends.{at}", live.sends.get(at), -128, 60)),
    )
  }

  pan = (i8(@number("pan.0", live.pan.0, -9, 127)), i8(@number("pan.1", live.pan.1, -128, 127)))
  Rack { insert, trim, gates, sends, pan }
}

// A damaged count may be huge, but no drawn rack has this many items, so one is missing by then.
const longest = 8

type Small = Rack where it.gates.size <= 3, it.sends.size <= 3
type Pick = Int where 0 <= it < 100
type Nearby = Int where -20 <= it <= 70
type Few = Int where 0 <= it <= 4

type Damage =
  | remove(Pick)
  | number(Pick, Nearby)
  | anything(Pick, Value)
  | insert(Pick)
  | resize(Bool, Few)

type Damages = List<Damage> where it.size <= 4

const paths: List<Text> = [
  "insert", "trim", "gates", "sends", "insert.gate.threshold", "insert.gate.hold",
  "insert.delay.time", "insert.delay.mix", "trim.some", "gates.0.threshold", "gates.0.hold",
  "gates.1.threshold", "gates.1.hold", "sends.0", "sends.1", "pan.0", "pan.1",
  // Only another build would have stored these.
  "pan", "pan.2", "insert.gate", "gates.1.range", "sends.01", "trim.some.x", "pad",
]

const scope_paths: List<Text> = ["insert", "trim", "gates", "sends", "pan", "pan.0", "pan.1"]

fn apply(edit values: Map<Text, Value>, damage: Damage) {
  match damage {
    :remove(pick) => _ = values.swap_remove(paths[pick % paths.size])
    :number(pick, number) => values[paths[pick % paths.size]] = :whole(number)
    :anything(pick, value) => values[paths[pick % paths.size]] = value
    :insert(pick) => values["insert"] = :choice(["off", "gate", "delay", "reverb"][pick % 4])
    :resize(is_gates, size) => values[if is_gates { "gates" } else { "sends" }] = :count(size)
  }
}

// With no chosen paths, it uses the full scope.
fn expect_as_model(before: Rack, saved: Rack, damages: [Damage], chosen: List<Text>?) {
  var stored = scenes.store(saved)
  for damage in damages { apply(edit stored.values, damage) }

  var model = Model { stored: stored.values }
  model.stored.retain((path, _) => is_in_scope(path, chosen))
  expected = model.rack(before)

  var live = copy before
  scope = if chosen is some(some_paths) { Scope<Rack>.of(some_paths) } else { Scope<Rack>.full() }
  if model.refusals.is_empty() {
    settings = scenes.store(expected).values.keys().filter(path => is_in_scope(path, chosen))
    expect scenes.recall(edit live, stored, scope) == Recalled {
      not_in_scene: settings.filter(path => not model.used.has(path)),
      not_in_strip: model.stored.keys().filter(path => not model.used.has(path)),
    }

    expect live == expected
  } else {
    expect scenes.recall(edit live, stored, scope) fails Refusal { path, reason, range }
      and model.refusals.has(summary(path, reason, "{range}"))

    expect live == before
  }
}

fn is_in_scope(path: Str, chosen: List<Text>?) -> Bool { is_chosen(path, chosen else return true) }

test "any scope of a damaged rack matches the model" (
  before: Small,
  saved: Small,
  damages: Damages,
  picks: List<Pick>,
) {
  expect_as_model(before, saved, damages, none)
  expect_as_model(before, saved, damages, picks.map(pick => scope_paths[pick % scope_paths.size]))
}

// Drawn damage seldom lands on the one value that matters, so this tries each place.
test "each single fault in a rack matches the model" {
  racks = [
    Rack { insert: :off, trim: none, gates: [], sends: [], pan: (0, 0) },
    Rack {
      insert: :gate(Gate { hold: 1 }),
      trim: 2,
      gates: [Gate { hold: 3 }],
      sends: [4],
      pan: (5, 6),
    },
    Rack {
      insert: :delay(time: 7, mix: 8),
      trim: 9,
      gates: [Gate { hold: 2 }, Gate { hold: 4 }],
      sends: [10, 11],
      pan: (12, 13),
    },
  ]

  for before in racks {
    for saved in racks {
      for pick in 0..paths.size {
        for damage in [
          Damage.remove(pick),
          :number(pick, -16),
          :number(pick, 61),
          :anything(pick, :count(1 << 50)),
        ] {
          expect_as_model(before, saved, [damage], none)
        }
      }
    }
  }
}
