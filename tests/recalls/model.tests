// Compares recalls of damaged scenes with a plain model, which has Strip's limits written by hand.
import scenes { Reason, Recalled, Refusal, Scope, Value }
import /tests/helpers/console { Strip }
import /tests/helpers/models { is_chosen, summary }

type Pick = Int where 0 <= it < 100
type Nearby = Int where -20 <= it <= 70
type Damage = remove(Pick) | number(Pick, Nearby) | anything(Pick, Value)

// What's wrong with a stored value, if anything.
fn problem(path: Str, value: Value) -> Reason? {
  fits = match (path.split('.').list(), value) {
    (["name"], :text(_)) => true
    (["preamp", "gain"], :whole(gain)) => 0 <= gain <= 60
    (["eq", "bands", _, "gain"], :whole(gain)) => -15 <= gain <= 15
    (["eq", "bands", _, "shape"], :choice("bell" | "shelf" | "notch")) => true
    (["eq", "bands", _, "shape"], :choice(name)) => return :unknown_choice(name)
    (["filters", _], :whole(hertz)) => 0 <= hertz <= 65_535
    (["fader"], :real(level)) => -90.0 <= level <= 10.0
    (["fader"], :real32(level)) => -90.0 <= level <= 10.0
    (["preamp", "phantom"] | ["eq", "on"] | ["eq_linked"], :flag(_)) => true
    else => return :wrong_kind(value)
  }

  if fits { none } else { :out_of_range(value) }
}

fn range(path: Str) -> Str {
  match path.split('.').list() {
    ["preamp", "gain"] => "0 to 60"
    ["eq", "bands", _, "gain"] => "-15 to 15"
    ["filters", _] => "0 to 65535"
    ["fader"] => "-90.0 to 10.0"
    else => "unlimited"
  }
}

// The values that the strip should have, and each refusal that would be right. The reasons are as
// they print, since a NaN doesn't equal itself.
fn model(
  before: Strip,
  stored: Map<Text, Value>,
  chosen: [Text],
) -> (Map<Text, Value>, List<Text>) {
  var after = scenes.store(before).values, refusals = List<Text>()
  for path, value in stored {
    if not is_chosen(path, chosen) { continue }
    if problem(path, value) is some(reason) { refusals.push(summary(path, reason, range(path))) }

    // The fader is an F64, which holds any F32.
    after[path] = if value is :real32(level) { :real(level) } else { value }
  }

  if after["filters.low"] is :whole(low) and after["filters.high"] is :whole(high) and low >= high {
    refusals.push(summary("filters", :broken_rule("the filters mustn't cross"), "unlimited"))
  }

  (after, refusals)
}

test "any scope of a damaged scene matches the model" (
  before: Strip,
  saved: Strip,
  damages: List<Damage>,
  picks: List<Pick>,
) {
  fields = scenes.paths<Strip>()
  var stored = scenes.store(saved)
  for damage in damages {
    match damage {
      :remove(pick) => _ = stored.values.swap_remove(fields[pick % fields.size])
      :number(pick, number) => stored.values[fields[pick % fields.size]] = :whole(number)
      :anything(pick, value) => stored.values[fields[pick % fields.size]] = value
    }
  }

  all = scenes.parent_paths<Strip>() + fields
  chosen = picks.map(pick => all[pick % all.size])

  var live = copy before
  (expected, refusals) = model(before, stored.values, chosen)
  if refusals.is_empty() {
    lacking = fields.filter(path => is_chosen(path, chosen) and not stored.values.has(path))
    expect scenes.recall(edit live, stored, Scope.of(chosen)) == Recalled { not_in_scene: lacking }
    expect scenes.store(live).values == expected
  } else {
    expect scenes.recall(edit live, stored, Scope.of(chosen)) fails Refusal {
      path,
      reason,
      range: named,
    } and refusals.has(summary(path, reason, "{named}"))

    expect live == before
  }
}
