// A recall's time has to grow with a List's length, and not with its square. At this length, the
// square is well over a test's limit.
import scenes { Recalled, Scope }

const length = 150_000

data Point { time: Int = 0, level: Int = 0 }
data Lane<T> { points: List<T> = [] }

test "a long List of records is recalled into an empty one" {
  saved = Lane { points: List.filled_by(length, time => Point { time }) }
  var live = Lane<Point> {}
  expect scenes.recall(edit live, scenes.store(saved), Scope.full()) == Recalled {}
  expect live == saved
}
