// A show may have saved as many safes as its console has fields.
import scenes { Renames, Safe, StoredSafes }
import /tests/helpers/lanes { Point }

data Wide { sends: [Point; 500] }

test "a safe for each field of each channel is quick to put through a table" {
  pairs = scenes.paths<Wide>().map(field => ("old_{field}", field))
  var saved = List<Safe>(), expected = List<Safe>()
  for channel in 0..128 {
    for (old_path, field) in pairs {
      saved.push(:one_channel(channel, old_path))
      expected.push(:one_channel(channel, field))
    }
  }

  table = Renames<Wide>.of(pairs.map(((from, to)) => (from[..], to[..])))
  expect scenes.rename_safes(StoredSafes { safes: saved }, table).safes == expected
}
