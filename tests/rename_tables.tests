import scenes { BadRename, Renames, UnknownPath }
import ./renamed_build { Insert, Strip }

test "a new path may be a field's or a parent's, and an old one may be anything else" {
  _ = Renames<Strip>.of([])
  _ = Renames<Strip>.of([
    ("hum", "low_cut"),
    ("eq", "tone"),
    ("fx.delay.time", "tone.low"),
    ("fader", "fader"),
    ("pre", "gain"),
    ("preamp", "gain"),
  ])
}

test "a new path that this build doesn't have is refused as unknown" {
  (old_path, unknown) = each(
    ("preamp", "gian"),
    ("fx", "insert.delay"),
    ("fx", "insert.delay.time"),
    ("eq", "ton"),
    ("eq", "tone."),
    ("eq", ""),
  )

  expect Renames<Strip>.of([("hum", "low_cut"), (old_path, unknown)]) fails UnknownPath { path }
    and path == unknown
}

test "a strip that's itself one field has no new path" {
  expect Renames<Insert>.of([("fx", each("", "delay"))]) fails UnknownPath { .. }
}

test "a star is refused in either path" {
  (old_path, new_path, named) = each(
    ("eq.*", "tone", "eq.*"),
    ("eq", "tone.*", "tone.*"),
    ("e*", "tone", "e*"),
    ("eq", "t*", "t*"),
  )

  expect Renames<Strip>.of([(old_path, new_path)]) fails BadRename(refusal)
    and refusal == :has_star(named)
    and "{refusal}" == "a rename can't have a *, as \"{named}\" does"
}

test "an empty old path is refused" {
  expect Renames<Strip>.of([("", "gain")]) fails BadRename(refusal)
    and refusal == :empty_old_path
    and "{refusal}" == `a rename's old path can't be ""`
}

test "the same old path twice is refused, even with the same new path" {
  second = each("fader", "gain")
  expect Renames<Strip>.of([("preamp", "gain"), ("preamp", second)]) fails BadRename(refusal)
    and refusal == :repeated("preamp")
    and "{refusal}" == `"preamp" is renamed twice`
}

test "the first bad path is the one that's named" {
  expect Renames<Strip>.of([("preamp", "gian"), ("", "gain")]) fails UnknownPath { path: "gian" }
  expect Renames<Strip>.of([("eq.*", "gian")]) fails BadRename(:has_star("eq.*"))
}
