// Compares a recall with safes with one whose scope was made by hand, field by field.
import scenes { OutcomeWithSafes, RecalledWithSafes, Safe, Safes, Scope, StoredStrip, Value }
import /tests/helpers/models { is_chosen, picked, spellings }
import /tests/helpers/show { Strip, before, saved }

type Pick = Int where 0 <= it < 1000
type Channel = Int where 0 <= it <= 2  // The console has only the first two.
type Nearby = Int where -100 <= it <= 100
type Place = everywhere(Pick) | on(Channel, Pick) | whole(Channel)
type Step = set(Place) | clear(Place) | clear_listed(Pick)
type Damage = remove(Pick) | as_live(Pick) | number(Pick, Nearby) | anything(Pick, Value)

type Few<T> = List<T> where it.size <= 6

const fields: List<Text> = scenes.paths<Strip>()
const named: List<Text> = fields + scenes.parent_paths<Strip>()
const written: List<Text> = Set.of(named.flat_map(path => spellings(path))).keys()

// The last few are paths that only another build would have stored.
const keys: List<Text> = named + [
  "insert.delay.time", "groups.0", "groups.1",
  "pad", "eq.pad", "sends.0.pan", "sends.3.level", "insert.delay.mix", "fader.0",
]

fn safe_at(place: Place) -> Safe {
  match place {
    :everywhere(pick) => :every_channel(picked(written, pick))
    :on(channel, pick) => :one_channel(channel, picked(written, pick))
    :whole(channel) => :whole_channel(channel)
  }
}

fn is_covered_by(key: Str, chosen: Text) -> Bool {
  is_chosen(key, named.filter(path => spellings(path).has(chosen)))
}

fn is_safe(list: [Safe], channel: Int, key: Str) -> Bool {
  list.any(safe => match safe {
    :every_channel(chosen) => is_covered_by(key, chosen)
    :one_channel(other, chosen) => other == channel and is_covered_by(key, chosen)
    :whole_channel(other) => other == channel
  })
}

// Takes the steps both on real safes and on a plain list of them.
fn after(steps: [Step]) -> (Safes<Strip>, List<Safe>) {
  var safes = Safes<Strip>(), list = List<Safe>()
  for step in steps {
    cleared = match step {
      :set(place) => {
        safes.set(safe_at(place))
        list.push_unique(safe_at(place))
        continue
      }
      :clear(place) => safe_at(place)
      :clear_listed(pick) => list.get(pick % 8) else continue
    }

    expect safes.clear(cleared) == list.has(cleared)
    list.retain(safe => safe != cleared)
  }

  (safes, list)
}

fn damaged(damages: [Damage]) -> StoredStrip {
  var values = scenes.store(saved()).values
  live = scenes.store(before()).values
  for damage in damages {
    match damage {
      :remove(pick) => _ = values.swap_remove(picked(keys, pick))
      :as_live(pick) => values[picked(keys, pick)] = live.get(picked(keys, pick)) else continue
      :number(pick, number) => values[picked(keys, pick)] = :whole(number)
      :anything(pick, value) => values[picked(keys, pick)] = value
    }
  }

  StoredStrip { values }
}

fn would_change_or_refuse(stored: StoredStrip, field: Str) -> Bool {
  var live = before()
  _ = scenes.recall(edit live, stored, Scope.of([field])) catch _ { return true }
  live != before()
}

fn by_hand(
  edit live: Strip,
  stored: StoredStrip,
  in_scope: [Text],
  safe: [Text],
) -> OutcomeWithSafes {
  scope = Scope<Strip>.of(fields.filter(field => in_scope.has(field) and not safe.has(field)))
  report = scenes.recall(edit live, stored, scope) catch refusal { return :refused(refusal) }

  // A scope of fields can't ask for a stored path that's outside all of them.
  :recalled(RecalledWithSafes {
    not_in_scene: report.not_in_scene,
    not_in_strip: stored.values.keys().filter(
      key => report.not_in_strip.has(key)
        or in_scope.has(key) and not safe.has(key) and not is_chosen(key, fields)
    ),
    held_back: fields.filter(
      field => in_scope.has(field) and safe.has(field) and would_change_or_refuse(stored, field)
    ),
  })
}

// With no picks, it uses the full scope.
fn expect_as_by_hand(steps: [Step], picks: [Pick], damages: [Damage]) {
  (safes, list) = after(steps)
  expect safes.list() == list

  chosen = picks.map(pick => Text(picked(written, pick)))
  scope = if picks.is_empty() { Scope<Strip>.full() } else { Scope<Strip>.of(chosen) }
  in_scope = keys.filter(key => picks.is_empty() or chosen.any(path => is_covered_by(key, path)))

  stored = damaged(damages)
  var console = [before(), before()]
  scene = scenes.Scene { strips: [stored, stored] }
  outcomes = scenes.recall_scene_with_safes(edit console, scene, [0, 1], scope, safes)

  for channel, outcome in outcomes {
    safe = keys.filter(key => is_safe(list, channel, key))
    expect keys.filter(key => safes.is_safe(channel, key)) == safe

    // They're compared as they print, since a refusal may quote a NaN.
    var expected = before()
    expect "{outcome}" == "{by_hand(edit expected, stored, in_scope, safe)}"
    expect console[channel] == expected
  }
}

test "safes are as good as leaving their fields out of the scope" (
  steps: Few<Step>,
  picks: Few<Pick>,
  damages: Few<Damage>,
) {
  expect_as_by_hand(steps, picks, damages)
  expect_as_by_hand(steps, [], damages)
}

// Drawn damage seldom lands under a safe, so this tries each safe with each place.
test "each safe matches the model, with each single fault" {
  for path in 0..written.size {
    for key in 0..keys.size {
      for damage in [Damage.remove(key), :number(key, 99)] {
        expect_as_by_hand([:set(:on(1, path))], [], [damage])
      }
    }
  }
}
