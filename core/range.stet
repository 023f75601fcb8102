// The range that a type declares for a number. It's for showing to people: what decides whether a
// value fits is the type's own `where`.
import time
import type_parts
import ./value { Value }

// One end of a range. `text` is exact, and `amount` is the nearest float, in seconds for a
// Duration. If the end is open, its own value is outside the range.
pub data Bound { text: Text, amount: F64, is_open: Bool = false }

// None means that there's no limit on that side.
pub data Range { low: Bound? = none, high: Bound? = none }

Range is Shown {
  fn text(self) -> Text {
    match (@low, @high) {
      (some(low), some(high)) if not low.is_open and not high.is_open => "{low.text} to {high.text}"
      (some(low), some(high)) => "{low.as_low()} and {high.as_high()}"
      (some(low), none) => low.as_low()
      (none, some(high)) => high.as_high()
      (none, none) => "unlimited"
    }
  }
}

fn Bound.as_low(self) -> Text {
  if @is_open { "above {@text}" } else { "at least {@text}" }
}

fn Bound.as_high(self) -> Text {
  if @is_open { "below {@text}" } else { "at most {@text}" }
}

pub fn between<N: Number>(low: N, high: N) -> Range {
  Range {
    low: Bound { text: "{low}", amount: F64(low) },
    high: Bound { text: "{high}", amount: F64(high) },
  }
}

fn of_any_duration() -> Range {
  longest = Duration.from_seconds(Int.max_value()).micros()  // It's clamped to the longest.
  Range { low: bound("-{longest}us", false), high: bound("{longest}us", false) }
}

pub fn of(declared: type_parts.Range) -> Range {
  Range { low: declared.low.map(bound_at), high: declared.high.map(bound_at) }
}

// Keeps the tighter of the two bounds on each side.
internal fn Range.narrow(edit self, other: Range) {
  if other.low is some(low) and not (@low is some(known) and known.is_tighter(low, :low)) {
    @low = low
  }

  if other.high is some(high) and not (@high is some(known) and known.is_tighter(high, :high)) {
    @high = high
  }
}

// Whether a stored number is outside a field's range. `is_f32` is about the field, and not the
// number, which another build may have stored at the other size.
internal fn Range.excludes(self, stored: Value, is_f32: Bool = false) -> Bool {
  @low is some(low) and not low.admits(stored, is_f32, :low)
    or @high is some(high) and not high.admits(stored, is_f32, :high)
}

// Says that a refused number is outside the range, in terms that don't make it look to be inside.
internal fn Range.describe_outside(self, stored: Value) -> Text {
  match stored {
    // A float that's inside at its own size was refused at the other, and so is shown at that one.
    :real(number) if not @excludes(stored, is_f32: false) => outside(F32(number), self)
    :real32(number) if not @excludes(stored, is_f32: true) => outside(F64(number), self)

    // A Duration's own limits are too wide to be worth listing, but a damaged one can be past them.
    :microseconds(_) if not @excludes(stored) => {
      var enforced = copy self
      enforced.narrow(of_any_duration())
      outside(stored, enforced)
    }
    else => outside(stored, self)
  }
}

fn outside<N: Shown>(number: N, range: Range) -> Text { "{number} is outside its range, {range}" }

type Side = low | high

// Each kind is compared as a field of that kind would.
fn Bound.admits(self, stored: Value, is_f32: Bool, side: Side) -> Bool {
  match stored {
    :whole(number) if @whole() is some(end) => @is_inside(number, end, side)
    :whole(number) => @is_inside(F64(number), @amount, side)
    :real(number) => @admits_float(number, is_f32, side)
    :real32(number) => @admits_float(number, is_f32, side)
    :decimal(digits) if digits.to_float() is some(number) => @is_inside(number, @amount, side)
    :microseconds(count) => @is_inside(F64(count), (@amount * 1e6).round(), side)
    else => true
  }
}

// The number and the bound are both taken at the field's size. As an F64, the F32 0.1 is over 0.1.
fn Bound.admits_float(self, number: F64, is_f32: Bool, side: Side) -> Bool {
  if is_f32 {
    @is_inside(F32(number), F32(@amount), side)
  } else {
    @is_inside(number, @amount, side)
  }
}

fn Bound.is_inside<N: Number>(self, number: N, end: N, side: Side) -> Bool {
  if number == end { return not @is_open }
  if side is :low { number > end } else { number < end }
}

fn Bound.is_tighter(self, other: Bound, side: Side) -> Bool {
  if @amount != other.amount { return other.is_inside(@amount, other.amount, side) }

  // Large integers that differ may have the same nearest float.
  if @whole() is some(own) and other.whole() is some(end) and own != end {
    return other.is_inside(own, end, side)
  }

  @is_open
}

fn Bound.whole(self) -> i128? {
  @text.to_int().map(n => i128(n)) else @text.to_u64().map(n => i128(n))
}

fn bound_at(end: type_parts.End) -> Bound {
  bound(end.words, end.is_open) else panic("a range ends at a number or a duration")
}

pub fn bound(words: Str, is_open: Bool) -> Bound? {
  amount = words.to_float()
    else words.to_inf_or_nan()
    else time.parse_duration(words.replace("_", ""))?.float_seconds()

  Bound { text: words, amount: try amount, is_open }
}
