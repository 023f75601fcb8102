// The strips that the tests of speed fill with a great many values.

pub data Point { time: Int = 0, level: Int = 0 }
pub data Lane<T> { points: List<T> = [] }
pub data Fader { lane: Lane<Point> = Lane {}, sends: [Int; 64] = [0; 64] }
