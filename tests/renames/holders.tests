// A variant, an optional or a List keeps what it holds, whether it moves or stays.
import scenes { Recallable, Recalled, Renames, Scope, StoredStrip }
import /tests/helpers/calls { recall_renamed }
import /tests/helpers/inserts { Insert }
import /tests/helpers/renamed_build { Strip, Tone }

data One<T> { now: T }
data Before<T> { before: T }
data Both<T> { before: T, now: T }
data Rivals<T> { later: T, before: T }

const renames: List<(Str, Str)> = [("before", "now"), ("later", "now")]

// A show file that was edited by hand may have its values in any order.
fn in_any_order(stored: StoredStrip) -> StoredStrip {
  pairs = (copy stored.values).into_list()
  StoredStrip { values: Map.of_pairs(if each(false, true) { pairs.reversed() } else { pairs }) }
}

fn expect_whole<T: Recallable + Equal>(full: T, empty: T) {
  table = Renames<One<T>>.of(renames)
  expect scenes.rename(in_any_order(scenes.store(Before { before: full })), table)
    == scenes.store(One { now: full })

  both = in_any_order(scenes.store(Both { before: full, now: empty }))
  expect scenes.rename(both, table) == both

  var expected = scenes.store(One { now: empty })
  for at, value in scenes.store(Rivals { later: full, before: empty }).values {
    if at.starts_with("later") { expected.values[at] = value }
  }

  expect scenes.rename(in_any_order(scenes.store(Rivals { later: full, before: empty })), table)
    == expected
}

test "a variant moves or stays whole" { expect_whole(Insert.delay(time: 250), :off) }

test "an optional moves or stays whole" { expect_whole<Tone?>(Tone {}, none) }

test "a List moves or stays whole" {
  expect_whole<List<Insert>>([:off, :delay(time: 1), :off], [:off])
}

data Rack { first: Insert, second: Insert }

test "a variant that stays inside a record holds back only its own contents" {
  var stored =
    scenes.store(Before { before: Rack { first: :delay(time: 1), second: :delay(time: 2) } })

  stored.values["now.first"] = :choice("off")
  expect scenes.rename(stored, Renames<One<Rack>>.of(renames)).values.keys() == [
    "before.first", "before.first.delay.time", "now.second", "now.second.delay.time", "now.first",
  ]
}

test "a setting of a variant that stays doesn't fill a gap in the one at its new path" {
  var stored = scenes.store(Both<Insert> { before: :delay(time: 250), now: :delay(time: 1) })
  _ = stored.values.swap_remove("now.delay.time")

  var live = One<Insert> { now: :delay(time: 100) }
  expect scenes.recall(
    edit live,
    scenes.rename(stored, Renames<One<Insert>>.of(renames)),
    Scope.full(),
  ) == Recalled { not_in_scene: ["now.delay.time"], not_in_strip: ["before", "before.delay.time"] }

  expect live.now == :delay(time: 100)
}

test "a setting of a variant that stays still follows a longer old path of its own" {
  stored = scenes.store(Both<Insert> { before: :delay(time: 250), now: :off })
  table =
    Renames<Strip>.of([("now", "insert"), ("before", "insert"), ("before.delay.time", "gain")])
  expect scenes.rename(stored, table).values.keys() == ["before", "gain", "insert"]
}

test "a damaged path that sorts between a variant and its contents doesn't part them" {
  var stored = scenes.store(Before { before: Rack { first: :delay(time: 1), second: :off } })
  for at in ["before.first-", "now.first", "now.first-"] { stored.values[at] = :choice("off") }
  expect scenes.rename(stored, Renames<One<Rack>>.of(renames)).values.has("before.first.delay.time")
}

data Sends { sends: List<Int> = [0, 0] }
data Crowded { sends: [Int; 2] = [1, 2], extra: List<Int> = [7, 8, 9] }
data Paired { pair: [Int; 2] = [1, 2], extra: List<Int> = [7, 8, 9] }

test "a List stays if the strip came with another field below its new path" {
  (live, report) = recall_renamed(Sends {}, Crowded {}, [("extra", "sends")])
  expect live.sends == [0, 0] and report == recall_renamed(Sends {}, Crowded {}, []).1
}

test "a List stays if an earlier rename moves another field below its new path" {
  expect recall_renamed(Sends {}, Paired {}, [("pair", "sends"), ("extra", "sends")]).0.sends
    == [0, 0]
}

test "once a List has moved, nothing else moves in below it" {
  table = [("extra", "sends"), ("pair", "sends")]
  expect recall_renamed(Sends {}, Paired {}, table)
    == (Sends { sends: [7, 8, 9] }, Recalled { not_in_strip: ["pair.0", "pair.1"] })

  expect recall_renamed(Sends {}, Paired { extra: [7] }, table)
    == (Sends { sends: [7] }, Recalled { not_in_strip: ["pair.0", "pair.1"] })
}

data Settled { sends: List<Int> = [7], pair: [Int; 2] = [1, 2] }

test "a value may move to a free path below a List that hasn't moved" {
  expect recall_renamed(Sends {}, Settled {}, [("pair", "sends")])
    == (Sends { sends: [7] }, Recalled { not_in_strip: ["pair.0", "sends.1"] })
}

test "a variant isn't kept from its new path by what it holds itself" {
  delay = Insert.delay(time: 250)
  expect recall_renamed(One<Insert> { now: :off }, One { now: Before { before: delay } }, [
    ("now.before", "now"),
  ]) == (One { now: delay }, Recalled {})
}

test "an optional that has become a record still gives it its settings" {
  table = [("before", "now"), ("before.some", "now")].list()
  tone = Tone { on: false, low: 5 }
  expect recall_renamed(
    One { now: Tone {} },
    Before<Tone?> { before: tone },
    each(table, table.reversed()),
  ) == (One { now: tone }, Recalled { not_in_strip: ["now"] })
}
