// Which paths a table moves, and where to.
import scenes { Renames, StoredStrip, Value }
import /tests/helpers/renamed_build { Strip }

// Takes and returns paths with spaces between them. Each value has to keep its place.
fn moved(paths: Str, renames: [(Str, Str)]) -> Text {
  stored = StoredStrip { values: Map.of(paths.words().list(), at => (Text(at), Value.text(at))) }
  after = scenes.rename(stored, Renames<Strip>.of(renames))
  expect after.values.values() == stored.values.values()
  after.values.keys().join(" ")
}

test "an old path matches only whole names, from the top of a stored path" {
  expect moved("eq_linked eq.on e eq2.on aux.eq.on", [("eq", "tone")])
    == "eq_linked tone.on e eq2.on aux.eq.on"

  expect moved("sends.10.on sends.1.on", [("sends.1", "tone")]) == "sends.10.on tone.on"
}

test "an old path's names needn't be ASCII" {
  expect moved("é.on éé aé", [("é", "tone")]) == "tone.on éé aé"
}

test "the longest old path is used, wherever it is in the table" {
  renames = each([("eq", "tone"), ("eq.hpf", "low_cut")], [("eq.hpf", "low_cut"), ("eq", "tone")])
  expect moved("eq.hpf eq.hpf2 eq.on", renames) == "low_cut tone.hpf2 tone.on"
}

test "a value that stays doesn't try a shorter rename, or hold up the rest of its record" {
  expect moved("eq.hpf eq.on eq.low low_cut tone.on", [("eq", "tone"), ("eq.hpf", "low_cut")])
    == "eq.hpf eq.on tone.low low_cut tone.on"
}

test "the earlier rename wins, even if the later one is longer" {
  expect moved("bass.hz eq.low", [("eq", "tone"), ("bass.hz", "tone.low")]) == "bass.hz tone.low"
}

test "renaming a path to itself keeps it out of its parent's rename" {
  expect moved("tone.low tone.hz", [("tone", "insert"), ("tone.low", "tone.low")])
    == "tone.low insert.hz"
}

test "a value moves just once" {
  expect moved("eq.hpf", [("eq", "tone"), ("tone.hpf", "low_cut")]) == "tone.hpf"
}

test "a value doesn't take the path of one that moves away" {
  renames = [("eq", "tone"), ("tone.hpf", "low_cut")].list()
  expect moved("eq.hpf tone.hpf", each(renames, renames.reversed())) == "eq.hpf low_cut"
}

test "a field may move into a parent of its old name, or out of one" {
  expect moved("tone", [("tone", "tone.low")]) == "tone.low"
  expect moved("gain.level", [("gain.level", "gain")]) == "gain"
}
