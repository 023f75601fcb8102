// The range that's listed for a field, and named in its refusals, is the one that its type
// enforces.
import scenes { Bound, Recallable, Refusal, Scope, Value }
import /tests/helpers/console { Gain }

// The last whole number that's inside a bound.
fn end_of(bound: Bound?, inward: i128) -> i128 {
  known = bound else panic("every integer has a range")
  end = known.text.to_int().map(n => i128(n)) else known.text.to_u64().map(n => i128(n))
  (end else panic("it's a whole number")) + if known.is_open { inward } else { 0 }
}

fn expect_ranges_are_enforced<S: Recallable>(strip: S) {
  for field in scenes.fields<S>() {
    (low, high) = (end_of(field.range.low, 1), end_of(field.range.high, -1))
    for number in [low - 1, low, high, high + 1] {
      var live = strip, stored = scenes.store(strip)
      stored.values[field.path] = :whole(number)
      if low <= number <= high {
        _ = scenes.recall(edit live, stored, Scope.full())
        expect scenes.store(live) == stored
      } else {
        expect scenes.recall(edit live, stored, Scope.full()) fails refusal
          and refusal == Refusal {
            path: field.path,
            reason: :out_of_range(:whole(number)),
            range: field.range,
          }
      }
    }
  }
}

data Widths { signed: (i8, i16, i32, Int), unsigned: (u8, u16, u32, u64) }

test "each size of integer is held to the range that's listed" (strip: Widths) {
  expect_ranges_are_enforced(strip)
}

type Cut = Gain where it < 0
type Notes = [u8; 2] where every note in it { note <= 0x7f }
data Band { gain: Gain = 0, width: u8 = 1 } where width is 1..100
data Equaliser { bands: [Band; 3] = [Band {}; 3] } where bands.all(band => band.gain > -12)

data Layered {
  cut: Cut = -1,
  notes: Notes = [0, 0],
  eq: Equaliser = Equaliser {},
  grid: [[Int; 2]; 2] = [[0; 2]; 2],
  serial: u64 = 0,
}
  where cut >= -9 and (notes[1] < 100 and serial <= 18_000_000_000_000_000_000),
    serial <= 18_000_000_000_000_000_001,
    eq.bands[2].gain < 6,
    eq.bands[2].gain <= 6,
    every row in grid {
      every cell in row { 99 >= cell >= -99 }
    }

test "a range that several types and rules narrow is enforced as it's listed" {
  expect_ranges_are_enforced(Layered {})
}

// Each range here is tested after some rule that isn't one: in the same `where`, in a type further
// in, or in a List's item or a variant's case.
type Step = Int where it % 3 == 0, -15 <= it <= 15
data Span { low: u8 = 1, high: u8 = 200 } where low < high
type Narrow = Span where it.low + it.high <= 300, it.high >= 100
type Slot = off | span(Span)

data Tangled {
  step: Step = 0,
  sum: i8 = 0,
  span: Span = Span {},
  narrow: Narrow = Span {},
  spans: [Span; 2] = [Span {}; 2],
  more: List<Span> = [Span {}; 2].list(),
  slot: Slot = :span(Span {}),
}
  where step + sum <= 20,
    sum <= 20,
    span.low <= 50 and narrow.low <= 60,
    every each in spans { each.high >= 70 },
    more.all(each => each.low <= 80)

const tangled_ranges: List<(Text, Int, Int)> = [
  ("step", -15, 15),
  ("sum", -128, 20),
  ("span.low", 0, 50),
  ("narrow.low", 0, 60),
  ("narrow.high", 100, 255),
  ("spans.1.high", 70, 255),
  ("more.1.low", 0, 80),
  ("slot.span.low", 0, 255),
]

test "whatever else it breaks, the one value that's out of range is named, with its range" {
  (path, low, high) = each(tangled_ranges)
  for number in -300..=300 {
    var live = Tangled {}, stored = scenes.store(Tangled {})
    stored.values[path] = :whole(number)
    _ = scenes.recall(edit live, stored, Scope.full()) catch refusal {
      if low <= number <= high {
        expect refusal.reason is :broken_rule(_)
      } else {
        expect "{refusal}" == "{path}: {number} is outside its range, {low} to {high}"
      }

      continue
    }

    expect low <= number <= high
  }
}

// Few of these bounds are exact as floats, so each size of float meets them at a different place.
data Wider { a: F64 = 1.0, b: F64 = 0.0, last: Int = 0 }
  where 0.7 <= a <= 1.1 and -0.3 < b < 0.9 and last <= 0

data Narrower { a: F32 = 1.0, b: F32 = 0.0, last: Int = 0 }
  where 0.7 <= a <= 1.1 and -0.3 < b < 0.9 and last <= 0

// Whether the value fits is left to the type. It has to be blamed just if it doesn't.
fn expect_blamed_if_refused<S: Recallable>(strip: S, path: Str, value: Value) {
  var live = strip, stored = scenes.store(strip), culprit = "last"
  stored.values[path] = value
  _ = scenes.recall(edit live, stored, Scope.full()) catch _ { culprit = path }

  stored.values["last"] = :whole(1)
  expect scenes.recall(edit live, stored, Scope.full()) fails refusal
    and refusal.path == culprit
    and refusal.reason is :out_of_range(_)
}

test "a float of either size, at or beside a bound, is blamed just if it doesn't fit" {
  (path, end) = each(("a", F32(0.7)), ("a", 1.1), ("b", -0.3), ("b", 0.9))
  number = F32.from_bits(u32(Int(end.bits()) + each(-1, 0, 1)))
  value = each(Value.real32(number), :real(F64(number)))
  expect_blamed_if_refused(Wider {}, path, value)
  expect_blamed_if_refused(Narrower {}, path, value)
}
