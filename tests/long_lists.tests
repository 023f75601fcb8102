// A recall's time has to grow with a List's length, and not with its square. At this length, the
// square is well over a test's limit.
import scenes { Recallable, Recalled, Renames, Safe, Safes, Scope, StoredSafes }
import tasks

const length = 150_000

data Point { time: Int = 0, level: Int = 0 }
data Lane<T> { points: List<T> = [] }

test "a long List of records is recalled into an empty one" {
  saved = Lane { points: List.filled_by(length, time => Point { time }) }
  var live = Lane<Point> {}
  expect scenes.recall(edit live, scenes.store(saved), Scope.full()) == Recalled {}
  expect live == saved
}

data OldPoint { position: Int = 0 }
type Event = rest | point(Point)

fn expect_recalled<Old: Recallable, New: Recallable + Equal>(saved: Old, expected: New) {
  var live = Lane<New> {}
  stored = scenes.store(Lane<Old> { points: List.filled(length, saved) })
  _ = scenes.recall(edit live, stored, Scope.of(["points"]))
  expect live.points == List.filled(length, expected)
}

test "so is one of variants" {
  expect_recalled(Event.point(Point {}), Event.point(Point {}))
}

test "so is one of Lists" { expect_recalled([Point {}].list(), [Point {}].list()) }

test "so is one whose fields have all been renamed" { expect_recalled(OldPoint {}, Point {}) }

type Quiet = Lane<Point> where it.points.all(point => point.level <= 0)
data Desk { lane: Quiet = Lane {} }

test "a long List is as quick to refuse" {
  var live = Desk {}
  var stored = scenes.store(Desk { lane: Lane { points: List.filled(length, Point {}) } })
  last = "lane.points.{length - 1}.level"
  stored.values[last] = :whole(1)
  expect scenes.recall(edit live, stored, Scope.full()) fails refusal and refusal.path == last
}

test "a damaged path of a great many names is left out, and takes little memory" {
  var stored = scenes.store(Lane { points: [Point {}] })
  damaged = "points.0" + ".x".repeat(30_000)
  stored.values[damaged] = :whole(1)

  report = tasks.isolated(limits: tasks.Limits { memory: 16 << 20 }, () => {
    var live = Lane<Point> {}
    scenes.recall(edit live, stored, Scope.full())
  })

  expect report.not_in_strip == [damaged]
}

data Fader { lane: Lane<Point> = Lane {}, sends: [Int; 64] = [0; 64] }

test "a long List is as quick to hold back, by a pattern" {
  var safes = Safes<Fader>(), live = Fader { lane: Lane { points: List.filled(length, Point {}) } }
  safes.set(:every_channel("lane.*"))
  var stored = scenes.store(live)
  stored.values["lane.points.{length - 1}.level"] = :whole(1)
  expect scenes.recall_with_safes(edit live, stored, Scope.of(["*.points"]), safes, 0).held_back
    == ["lane.points"]
}

test "a damaged path of a great many names doesn't hold up a recall with safes or a pattern" {
  var safes = Safes<Fader>(), live = Fader {}, stored = scenes.store(Fader {})
  safes.set(:every_channel("sends.*"))
  names = ".x".repeat(2_000_000)
  for parent in ["lane", "sends.0", "pad"] { stored.values["{parent}{names}"] = :whole(1) }

  report = scenes.recall_with_safes(edit live, stored, Scope.of(["*"]), safes, 0)
  expect report.not_in_strip == ["lane{names}"]
}

data OldDesk<T> { track: Lane<T> }

test "a long List is as quick to rename, or to leave behind" {
  events = List.filled(length, Event.point(Point {}))
  renames = Renames<Lane<Event>>.of([("track.points", "points")])
  var stored = scenes.store(OldDesk { track: Lane { points: events } })
  expect scenes.rename(stored, renames) == scenes.store(Lane { points: events })

  stored.values["points"] = :count(0)
  expect scenes.rename(stored, renames) == stored
}

test "a damaged path of a great many names doesn't hold up a rename" {
  var stored = scenes.store(Fader {})
  names = ".x".repeat(2_000_000)
  for parent in ["lane.points", "track", "pad"] { stored.values["{parent}{names}"] = :count(1) }

  renamed = scenes.rename(stored, Renames<Fader>.of([("track", "lane"), ("hum", "sends.0")]))
  expect renamed.values.keys().last_items(3) == ["lane.points{names}", "lane{names}", "pad{names}"]
}

test "nor do a great many long paths that can't move" {
  var stored = scenes.store(Fader {})
  long = "x".repeat(300)
  for index in 0..60_000 {
    for parent in ["track", "lane"] { stored.values["{parent}.{long}{index}"] = :count(1) }
    stored.values["track.{long}{index}.0"] = :whole(1)
  }

  expect scenes.rename(stored, Renames<Fader>.of([("track", "lane")])) == stored
}

data Wide { sends: [Point; 500] }

test "a safe for each field of each channel is quick to put through a table" {
  pairs = scenes.paths<Wide>().map(field => ("old_{field}", field))
  var saved = List<Safe>(), expected = List<Safe>()
  for channel in 0..128 {
    for (old_path, field) in pairs {
      saved.push(:one_channel(channel, old_path))
      expected.push(:one_channel(channel, field))
    }
  }

  table = Renames<Wide>.of(pairs.map(((from, to)) => (from[..], to[..])))
  expect scenes.rename_safes(StoredSafes { safes: saved }, table).safes == expected
}

data Slots<T> { slots: T }

test "a great many variants with other fields in their way don't hold up a rename" {
  var stored = scenes.store(Slots { slots: List.filled(length, Point {}) })
  for index in 0..length { stored.values["old.{index}"] = :choice("rest") }
  expect scenes.rename(stored, Renames<Slots<(Event, Event)>>.of([("old", "slots")])) == stored
}
