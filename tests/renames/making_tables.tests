// Which tables are accepted, and how the others are refused.
import scenes { BadRename, Renames, UnknownPath }
import /tests/helpers/inserts { Insert }
import /tests/helpers/renamed_build { Strip }

test "a new path may be a field's or a parent's, and an old one may be anything else" {
  _ = Renames<Strip>.of([])
  _ = Renames<Strip>.of([
    ("hum", "low_cut"),
    ("eq", "tone"),
    ("fx.delay.time", "tone.low"),
    ("fader", "fader"),
    ("pre", "gain"),
    ("preamp", "gain"),
  ])
}

test "a new path that this build doesn't have is refused as unknown" {
  (old_path, unknown) = each(
    ("preamp", "gian"),
    ("fx", "insert.delay"),
    ("fx", "insert.delay.time"),
    ("eq", "ton"),
    ("eq", "tone."),
    ("eq", ""),
  )

  expect Renames<Strip>.of([("hum", "low_cut"), (old_path, unknown)]) fails UnknownPath { path }
    and path == unknown
}

test "a strip that's itself one field has no new path" {
  expect Renames<Insert>.of([("fx", each("", "delay"))]) fails UnknownPath { .. }
}

test "a star is refused in either of a rename's paths" {
  (old_path, new_path, named) = each(
    ("eq.*", "tone", "eq.*"),
    ("eq", "tone.*", "tone.*"),
    ("e*", "tone", "e*"),
    ("eq", "t*", "t*"),
  )

  expect Renames<Strip>.of([(old_path, new_path)]) fails BadRename(refusal)
    and refusal == :has_star(named)
    and "{refusal}" == "a rename can't have a *, as \"{named}\" does"
}

test "an empty old path is refused" {
  expect Renames<Strip>.of([("", "gain")]) fails BadRename(refusal)
    and refusal == :empty_old_path
    and "{refusal}" == `a rename's old path can't be ""`
}

test "the same old path twice is refused, even with the same new path" {
  second = each("fader", "gain")
  expect Renames<Strip>.of([("preamp", "gain"), ("preamp", second)]) fails BadRename(refusal)
    and refusal == :repeated("preamp")
    and "{refusal}" == `"preamp" is renamed twice`
}

test "a table's first bad path is the one that's named" {
  expect Renames<Strip>.of([("preamp", "gian"), ("", "gain")]) fails UnknownPath { path: "gian" }
  expect Renames<Strip>.of([("eq.*", "gian")]) fails BadRename(:has_star("eq.*"))
}

data Shifted { bands: [Int; 4], left: Int, right: Int, preamp: Int, gain: Int }

test "a table that shifts or swaps fields is refused, by the first new path that's an old one" {
  (renames, named) = each(
    ([("bands.2", "bands.3"), ("bands.1", "bands.2"), ("bands.0", "bands.1")].list(), "bands.2"),
    ([("left", "right"), ("right", "left")], "right"),
    ([("gain", "preamp"), ("trim", "gain")], "gain"),
    ([("left", "left"), ("trim", "gain"), ("gain", "preamp")], "gain"),
  )

  expect Renames<Shifted>.of(renames) fails BadRename(refusal)
    and "{refusal}" == "\"{named}\" can't be both a new path and an old one"
}

test "a rename of a path to itself doesn't count as a shift" {
  _ = Renames<Strip>.of([("tone", "tone.low"), ("tone.low", "tone.low")])
  _ = Renames<Strip>.of([("tone.low", "tone.low"), ("tone", "tone.low")])
}

test "a shift is named only if the table has no other fault, even a later one" {
  swap = [("left", "right"), ("right", "left")].list()
  expect Renames<Shifted>.of(swap + [("hum", "gian")]) fails UnknownPath { path: "gian" }
  expect Renames<Shifted>.of(swap + [("", "gain")]) fails BadRename(:empty_old_path)
  expect Renames<Shifted>.of(swap + [("*", "gain")]) fails BadRename(:has_star("*"))
  expect Renames<Shifted>.of(swap + [("left", "gain")]) fails BadRename(:repeated("left"))
}
