// Fields whose contents vary: optionals, variants that hold values, and lists.
import scenes { Recallable, Recalled, Refusal, Scope }
import /tests/helpers/console { Gain }
import /tests/helpers/inserts { Gate, RackInsert }

data Rack { insert: RackInsert = :off, trim: Gain? = none, gates: List<Gate> = [] }

test "a variant, an optional or a List is one field" {
  expect scenes.paths<Rack>() == ["insert", "trim", "gates"]
  expect Scope<Rack>.of(["insert.gate"]) fails
}

test "what a variant, an optional or a List holds is stored below its path" {
  rack = Rack { insert: :delay(time: 9, mix: 1), trim: 3, gates: [Gate {}] }
  expect scenes.store(rack).values.keys() == [
    "insert", "insert.delay.time", "insert.delay.mix", "trim", "trim.some",
    "gates", "gates.0.threshold", "gates.0.hold",
  ]
}

test "a variant, an optional or a List is recalled whole, or left whole" (
  before: Rack,
  saved: Rack,
) {
  var live = before
  expect scenes.recall(edit live, scenes.store(saved), Scope.of(["insert"])) == Recalled {}
  expect live == Rack { ..before, insert: saved.insert }
  expect scenes.recall(edit live, scenes.store(saved), Scope.full()) == Recalled {}
  expect live == saved
}

test "a value inside a variant, an optional or a List has to be in range" (before: Rack) {
  var live = copy before
  var stored = scenes.store(Rack { insert: :gate(Gate {}), trim: 3, gates: [Gate {}] })
  wrong = each("insert.gate.threshold", "trim.some", "gates.0.threshold")
  stored.values[wrong] = :whole(16)

  expect scenes.recall(edit live, stored, Scope.full()) fails Refusal { path, range, .. }
    and path == wrong
    and "{range}" == "-15 to 15"

  expect live == before
}

test "a setting that an older gate lacked keeps its live value, or else starts at its default" {
  var stored = scenes.store(Rack { insert: :gate(Gate { threshold: 4 }) })
  _ = stored.values.swap_remove("insert.gate.hold")

  var gated = Rack { insert: :gate(Gate { hold: 7 }) }, bare = Rack {}
  expect scenes.recall(edit gated, stored, Scope.full()).not_in_scene == ["insert.gate.hold"]
  expect scenes.recall(edit bare, stored, Scope.full()).not_in_scene == ["insert.gate.hold"]
  expect gated.insert == :gate(Gate { threshold: 4, hold: 7 })
  expect bare.insert == :gate(Gate { threshold: 4, hold: 50 })
}

test "a setting with no stored value, no live value and no default refuses the recall" {
  var live = Rack {}, stored = scenes.store(Rack { insert: :delay(time: 9, mix: 1) })
  _ = stored.values.swap_remove("insert.delay.mix")
  expect scenes.recall(edit live, stored, Scope.full()) fails Refusal {
    path: "insert.delay.mix",
    reason: :missing,
    ..,
  }
}

test "the refusal of a missing value gives its range" {
  (lost, expected) = each(("insert.delay.time", "0 to 65535"), ("trim.some", "-15 to 15"))
  var live = Rack {}, stored = scenes.store(Rack { insert: :delay(time: 9, mix: 1), trim: 3 })
  _ = stored.values.swap_remove(lost)
  expect scenes.recall(edit live, stored, Scope.full()) fails refusal
    and "{refusal}" == "{lost}: the scene has no value for it (its range is {expected})"
}

test "a damaged count doesn't fill a list with defaults" {
  var live = Rack {}, stored = scenes.store(Rack { gates: [Gate {}] })
  stored.values["gates"] = :count(1 << 50)
  expect scenes.recall(edit live, stored, Scope.full()) fails Refusal {
    path: "gates.1.threshold",
    reason: :missing,
    ..,
  }
}

data Holder<T> { items: List<T> }

fn expect_huge_count_is_refused<T: Recallable>(item: T) {
  var live = Holder<T> { items: [item] }, stored = scenes.store(live)
  stored.values["items"] = :count(1 << 50)
  expect scenes.recall(edit live, stored, Scope.full()) fails Refusal { path, reason: :missing, .. }
    and path.starts_with("items.1")
}

data Blank {}
data Sparse { blank: Blank = Blank {}, gate: Gate = Gate {} }

test "a damaged count stops at the first item that isn't stored, whatever its shape" (rack: Rack) {
  expect_huge_count_is_refused(rack)
  expect_huge_count_is_refused(rack.insert)
  expect_huge_count_is_refused(rack.trim)
  expect_huge_count_is_refused(rack.gates)
  expect_huge_count_is_refused([Sparse {}; 2])
  expect_huge_count_is_refused((Blank {}, true))
  expect_huge_count_is_refused(Box.of(Sparse {}))
}
