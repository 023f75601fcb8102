// The range that a type declares for a number. It's for showing to people: what decides whether a
// value fits is the type's own `where`.
import time
import type_parts
import ./value { Value }

// One end of a range. `text` is exact, and `amount` is the nearest float, in seconds for a
// Duration. If the end is open, its own value is outside the range.
pub data Bound { text: Text, amount: F64, is_open: Bool = false }

// None means that there's no limit on that side.
pub data Range { low: Bound? = none, high: Bound? = none }

Range is Shown {
  fn text(self) -> Text {
    match (@low, @high) {
      (some(low), some(high)) if not low.is_open and not high.is_open => "{low.text} to {high.text}"
      (some(low), some(high)) => "{low.as_low()} and {high.as_high()}"
      (some(low), none) => low.as_low()
      (none, some(high)) => high.as_high()
      (none, none) => "unlimited"
    }
  }
}

fn Bound.as_low(self) -> Text {
  if @is_open { "above {@text}" } else { "at least {@text}" }
}

fn Bound.as_high(self) -> Text {
  if @is_open { "below {@text}" } else { "at most {@text}" }
}

pub fn between<N: Number>(low: N, high: N) -> Range {
  Range {
    low: Bound { text: "{low}", amount: F64(low) },
    high: Bound { text: "{high}", amount: F64(high) },
  }
}

pub fn of_any_duration() -> Range {
  longest = Duration.from_seconds(Int.max_value()).micros()  // It's clamped to the longest.
  Range { low: bound("-{longest}us", false), high: bound("{longest}us", false) }
}

pub fn of(declared: type_parts.Range) -> Range {
  Range { low: declared.low.map(bound_at), high: declared.high.map(bound_at) }
}

// Keeps the tighter of the two bounds on each side.
internal fn Range.narrow(edit self, other: Range) {
  if other.low is some(low) and not (@low is some(known) and known.is_tighter(low, :low)) {
    @low = low
  }

  if other.high is some(high) and not (@high is some(known) and known.is_tighter(high, :high)) {
    @high = high
  }
}

// Whether a stored number is outside the range.
internal fn Range.excludes(self, stored: Value) -> Bool {
  @low is some(low) and not low.admits(stored, :low)
    or @high is some(high) and not high.admits(stored, :high)
}

type Side = low | high

// Each kind is compared as a field of that kind would. As an F64, the F32 0.1 is more than 0.1.
fn Bound.admits(self, stored: Value, side: Side) -> Bool {
  match stored {
    :whole(number) if @whole() is some(end) => @is_inside(number, end, side)
    :whole(number) => @is_inside(F64(number), @amount, side)
    :real(number) => @is_inside(number, @amount, side)
    :real32(number) => @is_inside(number, F32(@amount), side)
    :decimal(digits) if digits.to_float() is some(number) => @is_inside(number, @amount, side)
    :microseconds(count) => @is_inside(F64(count), (@amount * 1e6).round(), side)
    else => true
  }
}

fn Bound.is_inside<N: Number>(self, number: N, end: N, side: Side) -> Bool {
  if number == end { return not @is_open }
  if side is :low { number > end } else { number < end }
}

fn Bound.is_tighter(self, other: Bound, side: Side) -> Bool {
  if @amount != other.amount { return other.is_inside(@amount, other.amount, side) }

  // Large integers that differ may have the same nearest float.
  if @whole() is some(own) and other.whole() is some(end) and own != end {
    return other.is_inside(own, end, side)
  }

  @is_open
}

fn Bound.whole(self) -> i128? {
  @text.to_int().map(n => i128(n)) else @text.to_u64().map(n => i128(n))
}

fn bound_at(end: type_parts.End) -> Bound {
  bound(end.words, end.is_open) else panic("a range ends at a number or a duration")
}

pub fn bound(words: Str, is_open: Bool) -> Bound? {
  amount = words.to_float()
    else words.to_inf_or_nan()
    else time.parse_duration(words.replace("_", ""))?.float_seconds()

  Bound { text: words, amount: try amount, is_open }
}
