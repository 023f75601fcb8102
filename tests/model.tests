// Compares recalls of damaged scenes with a plain model, which has Strip's limits written by hand.
import scenes { Scope, Value }
import ./console { Strip }

type Pick = Int where 0 <= it < 100
type Nearby = Int where -20 <= it <= 70
type Damage = remove(Pick) | number(Pick, Nearby) | anything(Pick, Value)

fn fits(path: Str, value: Value) -> Bool {
  match path.split('.').list() {
    ["name"] => value is :text(_)
    ["preamp", "gain"] => value is :whole(gain) and 0 <= gain <= 60
    ["eq", "bands", _, "gain"] => value is :whole(gain) and -15 <= gain <= 15
    ["eq", "bands", _, "shape"] => value is :choice("bell" | "shelf" | "notch")
    ["filters", _] => value is :whole(hertz) and 0 <= hertz <= 65_535
    ["fader"] => value is :real(level) and -90.0 <= level <= 10.0
    else => value is :flag(_)
  }
}

fn is_chosen(path: Str, chosen: [Text]) -> Bool {
  names = path.split('.').list()
  any depth in 1..=names.size { chosen.has(names[..depth].join(".")) }
}

// The values that the strip should have, or none if the recall should be refused.
fn model(before: Strip, stored: Map<Text, Value>, chosen: [Text]) -> Map<Text, Value>? {
  var after = scenes.store(before).values
  for path, value in stored {
    if not is_chosen(path, chosen) { continue }

    // The fader is an F64, which holds any F32.
    after[path] = if value is :real32(level) { :real(level) } else { value }
    if not fits(path, after[path]) { return none }
  }

  are_apart =
    after["filters.low"] is :whole(low) and after["filters.high"] is :whole(high) and low < high
  if are_apart { after } else { none }
}

test "any scope of a damaged scene matches the model" (
  before: Strip,
  saved: Strip,
  damages: List<Damage>,
  picks: List<Pick>,
) {
  fields = scenes.paths<Strip>()
  var stored = scenes.store(saved)
  for damage in damages {
    match damage {
      :remove(pick) => _ = stored.values.swap_remove(fields[pick % fields.size])
      :number(pick, number) => stored.values[fields[pick % fields.size]] = :whole(number)
      :anything(pick, value) => stored.values[fields[pick % fields.size]] = value
    }
  }

  all = scenes.parent_paths<Strip>() + fields
  chosen = picks.map(pick => all[pick % all.size])

  var live = copy before
  if model(before, stored.values, chosen) is some(expected) {
    _ = scenes.recall(edit live, stored, Scope.of(chosen))
    expect scenes.store(live).values == expected
  } else {
    expect scenes.recall(edit live, stored, Scope.of(chosen)) fails scenes.Refusal { .. }
    expect live == before
  }
}
