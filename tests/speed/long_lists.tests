// A call's time has to grow with a List's length, and not with its square. At this length, the
// square is well over a test's limit.
import scenes { Recallable, Recalled, Renames, Safes, Scope }
import /tests/helpers/lanes { Fader, Lane, Point }

const length = 150_000

test "a long List of records is recalled into an empty one" {
  saved = Lane { points: List.filled_by(length, time => Point { time }) }
  var live = Lane<Point> {}
  expect scenes.recall(edit live, scenes.store(saved), Scope.full()) == Recalled {}
  expect live == saved
}

data OldPoint { position: Int = 0 }
type Event = rest | point(Point)

fn expect_recalled<Old: Recallable, New: Recallable + Equal>(saved: Old, expected: New) {
  var live = Lane<New> {}
  stored = scenes.store(Lane<Old> { points: List.filled(length, saved) })
  _ = scenes.recall(edit live, stored, Scope.of(["points"]))
  expect live.points == List.filled(length, expected)
}

test "a long List of variants is recalled into an empty one" {
  expect_recalled(Event.point(Point {}), Event.point(Point {}))
}

test "a long List of Lists is recalled into an empty one" {
  expect_recalled([Point {}].list(), [Point {}].list())
}

test "a long List whose fields have all been renamed is recalled into an empty one" {
  expect_recalled(OldPoint {}, Point {})
}

type Quiet = Lane<Point> where it.points.all(point => point.level <= 0)
data Desk { lane: Quiet = Lane {} }

test "a long List is quick to refuse" {
  var live = Desk {}
  var stored = scenes.store(Desk { lane: Lane { points: List.filled(length, Point {}) } })
  last = "lane.points.{length - 1}.level"
  stored.values[last] = :whole(1)
  expect scenes.recall(edit live, stored, Scope.full()) fails refusal and refusal.path == last
}

test "a long List is quick to hold back, by a pattern" {
  var safes = Safes<Fader>(), live = Fader { lane: Lane { points: List.filled(length, Point {}) } }
  safes.set(:every_channel("lane.*"))
  var stored = scenes.store(live)
  stored.values["lane.points.{length - 1}.level"] = :whole(1)
  expect scenes.recall_with_safes(edit live, stored, Scope.of(["*.points"]), safes, 0).held_back
    == ["lane.points"]
}

data OldDesk<T> { track: Lane<T> }

test "a long List is quick to rename, or to leave behind" {
  events = List.filled(length, Event.point(Point {}))
  renames = Renames<Lane<Event>>.of([("track.points", "points")])
  var stored = scenes.store(OldDesk { track: Lane { points: events } })
  expect scenes.rename(stored, renames) == scenes.store(Lane { points: events })

  stored.values["points"] = :count(0)
  expect scenes.rename(stored, renames) == stored
}

data Slots<T> { slots: T }

test "a great many variants with other fields in their way don't hold up a rename" {
  var stored = scenes.store(Slots { slots: List.filled(length, Point {}) })
  for index in 0..length { stored.values["old.{index}"] = :choice("rest") }
  expect scenes.rename(stored, Renames<Slots<(Event, Event)>>.of([("old", "slots")])) == stored
}
