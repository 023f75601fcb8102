// A damaged scene's paths may be of any size, and a call's time mustn't grow with its square.
import scenes { Renames, Safes, Scope }
import tasks
import /tests/helpers/lanes { Fader, Lane, Point }

test "a damaged path of a great many names is left out, and takes little memory" {
  var stored = scenes.store(Lane { points: [Point {}] })
  damaged = "points.0" + ".x".repeat(30_000)
  stored.values[damaged] = :whole(1)

  report = tasks.isolated(limits: tasks.Limits { memory: 16 << 20 }, () => {
    var live = Lane<Point> {}
    scenes.recall(edit live, stored, Scope.full())
  })

  expect report.not_in_strip == [damaged]
}

test "a damaged path of a great many names doesn't hold up a recall with safes or a pattern" {
  var safes = Safes<Fader>(), live = Fader {}, stored = scenes.store(Fader {})
  safes.set(:every_channel("sends.*"))
  names = ".x".repeat(2_000_000)
  for parent in ["lane", "sends.0", "pad"] { stored.values["{parent}{names}"] = :whole(1) }

  report = scenes.recall_with_safes(edit live, stored, Scope.of(["*"]), safes, 0)
  expect report.not_in_strip == ["lane{names}"]
}

test "a damaged path of a great many names doesn't hold up a rename" {
  var stored = scenes.store(Fader {})
  names = ".x".repeat(2_000_000)
  for parent in ["lane.points", "track", "pad"] { stored.values["{parent}{names}"] = :count(1) }

  renamed = scenes.rename(stored, Renames<Fader>.of([("track", "lane"), ("hum", "sends.0")]))
  expect renamed.values.keys().last_items(3) == ["lane.points{names}", "lane{names}", "pad{names}"]
}

test "a great many long paths that can't move don't hold up a rename" {
  var stored = scenes.store(Fader {})
  long = "x".repeat(300)
  for index in 0..60_000 {
    for parent in ["track", "lane"] { stored.values["{parent}.{long}{index}"] = :count(1) }
    stored.values["track.{long}{index}.0"] = :whole(1)
  }

  expect scenes.rename(stored, Renames<Fader>.of([("track", "lane")])) == stored
}
