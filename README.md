# scenes
Scoped scene recall for a mixing console, in Stet. Give it your channel strip's record type, and it derives a path and a range for each field. A recall copies only the fields that are in scope and aren't safe. A stored value that's out of range refuses that strip's recall, and is never clamped.

Add it to your project with `stet add PATH/TO/THIS/FOLDER desk/scenes`.

```stet
import desk/scenes { Scope }

type Gain = Int where -15 <= it <= 15
data Band { gain: Gain = 0 }
data Equaliser { bands: [Band; 3] = [Band {}; 3] }
data Strip { preamp: u8 = 20, eq: Equaliser = Equaliser {}, fader: F64 = 0.0 }

fn main() {
  // preamp eq.bands.0.gain eq.bands.1.gain eq.bands.2.gain fader
  Console.print(scenes.paths<Strip>().join(" "))

  var stored = scenes.store(Strip { preamp: 50, fader: -6.0 })
  var live = Strip {}
  scope = Scope<Strip>.of(["eq", "fader"])
  _ = scenes.recall(edit live, stored, scope)
  Console.print("{live.preamp} {live.fader}")  // 20 -6

  stored.values["eq.bands.2.gain"] = :whole(18)  // An older build might have allowed this.
  _ = scenes.recall(edit live, stored, scope) catch refusal {
    Console.print("{refusal}")  // eq.bands.2.gain: 18 is outside its range, -15 to 15
  }
}
```

demo/main.stet recalls several channels from a show file that an older build saved.

| Call | What it does |
|-|-|
| `paths<S>()`, `parent_paths<S>()` | List the fields' paths, and the paths above them, such as `eq.bands`. |
| `fields<S>()` | Gives each field's path, kind and range, and whether it's an F32. |
| `Scope<S>.of(paths)`, `Scope<S>.full()` | Make a scope. `of` takes paths and patterns, and fails with `UnknownPath` if one fits nothing. |
| `store(strip)`, `store_scene(console)` | Return a `StoredStrip` or a `Scene`. Save either with `json` or `bytes`, and any build can recall it. |
| `recall(edit live, stored, scope)` | Recalls one strip, or fails with a `Refusal`, which has a path, a reason and a range. It returns the paths in scope that only the scene has, or only the strip. |
| `recall_scene(edit console, scene, channels, scope)` | Recalls the chosen channels, counted from 0, and returns an `Outcome` for every channel. |

## Patterns
In a scope or a safe, `*` stands for one whole name or index, as in `eq.bands.*.gain`. A pattern means what listing the field paths and parent paths that it fits would mean, so it never picks out part of a variant, an optional or a List.

## Safes
A safe protects fields from every recall that's given it, whatever the scope. With the same Strip:

```stet
import json
import desk/scenes { Safes, Scope, StoredSafes }

fn main() {
  var safes = Safes<Strip>()
  safes.set(:every_channel("preamp"))
  safes.set(:one_channel(1, "eq.bands.*.gain"))
  safes.set(:whole_channel(2))

  var console = [Strip {}; 3]
  scene = scenes.store_scene([Strip { preamp: 50, fader: -6.0 }; 3])
  outcomes = scenes.recall_scene_with_safes(edit console, scene, [0, 1, 2], Scope.full(), safes)
  Console.print("{console[0].preamp} {console[0].fader} {console[2].fader}")  // 20 -6 0
  if outcomes[2] is :recalled(report) {
    Console.print(report.held_back.join(" "))  // preamp fader
  }

  // In a later build, this fails with UnknownSafes if a safe's path has gone.
  show_file = json.encode(safes.store())
  loaded = Safes<Strip>.load(json.decode<StoredSafes>(show_file))
  Console.print("{loaded.is_safe(1, "eq.bands.0.gain")}")  // true
}
```

| Call | What it does |
|-|-|
| `safes.set(safe)` | Sets a safe, or fails with `UnknownPath`. Twice is the same as once. |
| `safes.clear(safe)` | Takes away the safe that was set in those same terms, and returns whether there was one. |
| `safes.list()`, `safes.is_safe(channel, field)` | List the safes as they were written, and say whether any covers a field. |
| `recall_with_safes(edit live, stored, scope, safes, channel)` | Recalls one strip as that channel. Its report also has `held_back`: the fields that are in scope and safe, and that the scene would have changed or has a bad value for. |
| `recall_scene_with_safes(edit console, scene, channels, scope, safes)` | Recalls the chosen channels, and returns an `OutcomeWithSafes` for every channel. |
| `safes.store()`, `scope.store()` | Return a `StoredSafes` or a `StoredScope`, to save with `json` or `bytes`. They're kept as written, so a parent or a pattern covers the fields that a later build adds. |
| `Safes<S>.load(stored)`, `Scope<S>.load(stored)` | Load them, or fail with `UnknownSafes` or `UnknownPaths`, which lists all that this build can't use, including any safe on a negative channel. |
| `Safes<S>.load_rest(stored)`, `Scope<S>.load_rest(stored)` | Load the rest, and leave those out. Use them once the engineer has seen that list. |

`set`, `clear`, `is_safe` and `recall_with_safes` fail with `NegativeChannel` if they're given one. A safe can get a strip refused, if keeping one field would break a rule about several, such as `low < high`.

## Renames
When a build renames or moves a field, write that down once in a table, and put every scene and all the saved safes that you open through it. With the same Strip:

```stet
import desk/scenes { Renames, Safes, Scope, StoredSafes }

data OldStrip { mic_gain: u8 = 40, tone: Equaliser = Equaliser {}, fader: F64 = -6.0 }

fn main() {
  renames = Renames<Strip>.of([("mic_gain", "preamp"), ("tone", "eq")])

  var older = OldStrip {}
  older.tone.bands[2].gain = 4
  scene = scenes.rename_scene(scenes.store_scene([older]), renames)

  // The older build saved these with the show.
  saved = StoredSafes { safes: [:every_channel("mic_gain")] }
  safes = Safes<Strip>.load(scenes.rename_safes(saved, renames))

  var console = [Strip {}]
  _ = scenes.recall_scene_with_safes(edit console, scene, [0], Scope.full(), safes)
  Console.print("{console[0].preamp} {console[0].eq.bands[2].gain} {console[0].fader}")  // 20 4 -6
}
```

| Call | What it does |
|-|-|
| `Renames<S>.of(renames)` | Makes a table from pairs of an old path and a new one. It fails with `UnknownPath` if a new path isn't a field's or a parent's, and with `BadRename` for an empty old path, a `*`, the same old path twice, or a new path that's another rename's old one. |
| `rename(stored, renames)`, `rename_scene(scene, renames)` | Return a new `StoredStrip` or `Scene`, to recall or save like any other. Scopes, safes, reports and refusals then use the new paths. |
| `rename_safes(stored, renames)` | Returns a new `StoredSafes`, to load like any other. A field is then safe on a channel if a saved safe covers it there, by its own path or by an old path that the table leads to it. A safe that still covers nothing fails the load. |

- A value at or below an old path moves to the same place at or below the new one. The longest old path that covers it is used, and it moves just once. So if you rename a field again, change its earlier rename to the latest name too.
- A value stays at its old path if the strip came with one at the new path, or if an earlier rename moves one there.
- A variant, an optional or a List also stays if another field's value is below its new path, in either of those ways. What it holds stays with it. Once it has moved, nothing else moves in below it.
- A strip that has just this build's fields is left as it is, since this build may have stored it.
- A table can't swap fields or shift an array's items along, since a show doesn't say which build saved it. It's refused if one rename's new path is another's old path, not counting renames of a path to itself. Paths that only overlap, as in `eq` to `tone` with `tone.hpf` to `low_cut`, aren't refused.
- A value that's at one of this build's field paths only moves to another, unless the variant, optional or List that holds it takes it along. So with `hpf` to `hpf.freq`, a scene that already has `hpf.freq` and `hpf.on` keeps both.
- To keep a path out of its parent's rename, rename it to itself.

Saved safes that skip the table may load without complaint and protect less: `preamp` doesn't cover a `preamp.phantom` that's now `phantom`. Through the table, there are two limits:
- They may protect more than was meant, since a show doesn't say which build saved it. With `preamp.phantom` to `phantom`, a `preamp` that this build saved makes `phantom` safe too.
- A pattern can stop covering a record that became optional, since it never picks out part of one. If `comp` does, `*.gain` no longer covers its gain, and still loads if it fits another field. Make `comp` itself safe.

## What a strip can hold
- Integers, floats, Decimals, Durations, Bools and Text, and refined or distinct types over them.
- Records, tuples and arrays, to any depth. Each of their fields has its own path. An array needs at least one item.
- Variants, optionals and Lists. Each is one field, which is in scope or out of it as a whole. A List's items need at least one field.

A range is a `where` on the field's type, or on a type that holds it, such as any of these:
- `where gain <= 60, 1 <= ratio <= 20`, or the same with `and`
- `where -15 <= inner.gain <= 15`, `where bands[2].gain <= 6` or `where ratio is 1..=20`
- `where every g in gains { -15 <= g <= 15 }` or `where bands.all(band => band.gain <= 15)`

Commas split a `where` into conditions, and these are the bounds that are read from each:
- **A number or a duration that's written out,** and is compared with a field by `<`, `<=`, `>`, `>=` or `is 1..=20`. The field may be further down, by names and written-out indexes, or be each item in an `every` or an `all`. The comparison may be joined to others by `and`, but can't be part of an `or`, a `not` or an `if`.
- **A constant, or arithmetic on integers,** only if the whole condition just bounds `it` or one of the record's own fields, as in `type Gain = Int where -limit <= it <= limit`. There `==` is read too. So put a comma between such conditions, and not `and`. The constant may be negated, and its value has to be one of these:
  - a number or a duration that's written out
  - arithmetic on integers and on such integer constants, with no call but `min`, `max` or a conversion
  - arithmetic on written-out floats and on such constants that have no written type, as in `const rate = 48000.0` and `const nyquist = rate / 2.0`

No other bound is read. That leaves out `nyquist` if it's `const rate: F64`, a constant of `500ms * 2` or `names.size`, `inner.gain <= limit`, and `20 <= Int(it)`. If a chain has other arithmetic or a call in it, as `20.0 <= it <= rate / 2.0` does, neither of its ends is read.

Any other rule is enforced too, such as `low < high`, `gain.abs() <= 15` or a bound that isn't read, but it doesn't narrow the range that's listed. Its refusal quotes the rule, and names the field that it's about, or a parent if it's about several. A refusal that quotes a rule states no range in its words.

A rule is run on stored values that may be damaged, so if it panics, the recall does. `gain.abs()` panics on the lowest Int, and `-15 <= gain <= 15` never does.

The module that calls the package has to be able to name all of the strip's types, so make them `pub` if they're in another. A record with private fields opts in with `pub Strip is scenes.Recallable { may read, build }`. It can't `skip` a field, so leave meters and the like out of the scope instead.

## What's proved
The proofs are for the strip in proved.stet, which has records, an array, a tuple, variants, an optional and a List. They cover any live strip, stored strip, scope, safes and table of renames. They say nothing of a call that panics, as a recall does if one of your rules does. A variant, an optional or a List counts as one field, with all that it holds.

Recalls:
- A field stays exactly as it was if it's out of scope, or if the scene has no value for it.
- A recalled field has exactly the stored value, so one that's out of range is refused. A refused recall changes nothing.
- A recall is refused only if the stored values that are in scope, with the live ones for the rest, don't make a valid strip.
- If a refusal quotes a stored value, that value is in scope and is stored at the path that's named. That it's the value at fault is only tested.
- Storing a strip and recalling it with the full scope gives back that strip. So does a scope of all the paths that `paths` lists.
- A scene holds each channel in its own place. Each chosen channel is recalled or refused by itself, and the others don't change.

Paths and scopes:
- `paths` lists each field once, and none is below another. `store` gives a value for each of them, and stores nothing outside them.
- `Scope.of` accepts exactly the paths of fields and of their parents. The scope covers the paths that it was given and every field below them, and nothing else.
- A pattern stands for exactly the field paths and parent paths that it fits, name by name. It's refused only if there are none.

Safes:
- A field that's safe on a channel is never changed by a recall that's given those safes, of one strip or of a scene. A field is safe if a safe covers it on that channel, and not otherwise.
- A recall with safes leaves the same strip as if you had left what's safe out of the scope, and is refused in the same cases. A wholly safe channel is never refused.
- Setting or clearing a safe affects no other. Setting one is refused if its channel is negative or its path fits nothing, and not otherwise.
- Loading safes or a scope gives exactly what was stored, or fails and lists exactly those that this build can't use. `load_rest` gives all of the others.

Renames:
- A table is accepted if each new path is a field's or a parent's, no path has a `*`, no old path is empty or repeated, and no new path is the old path of a rename to somewhere else. Any other is refused.
- A table keeps every stored value, unaltered, on its channel and in its order.
- Each value either stays at its old path, or moves by the rename with the longest old path that covers it. It never moves to a path that the strip came with.
- A value that's at one of this build's field paths ends up at one, unless the variant, optional or List that holds it takes it along.
- If a variant, an optional or a List moves, all that ends up at or below it was stored at or below it. Beyond these rules, which values move and which stay is only tested.
- A renamed strip is an ordinary stored strip, so a value that has moved is recalled like any other.
- If this build stores a strip, putting it through any table and recalling it with the full scope gives back that strip. That doesn't extend to an older scene that was renamed and then saved, whose values may move again the next time.
- Once saved safes have been through a table, those that load protect just the fields that they covered, by their own paths or by old paths that the table leads there. So what an older build had safe is safe in whichever field the table moves it to.

Your own strip runs the same code, and your claims can say `safes.covers(channel, field)` for `is_safe`. If a claim of yours relies on these, or a record in your strip has one, they're proved again for your strip's type. test/importer_proofs.sh does that for a record of 33 fields, with and without safes. It hasn't worked for one of 44, so group a wider one into sections.

## What's tested or checked
These are only tested:
- How a setting is written as a stored value, such as a Duration in microseconds. The proofs show that storing and recalling agree on it.
- The ranges that are listed and named, that they're the ones enforced, and that a value isn't called outside a range that includes it. Most forms of range are read from the rule's source. That reading never decides whether a value fits, so a slip in it can't let a bad value in.
- Which field a refusal blames and why, and the lists `not_in_scene` and `not_in_strip`. Recalls of damaged scenes are compared with two plain models, one of which has optionals, Lists and variants that hold values.
- With safes, those lists, `held_back`, and that a refusal is the same one as with a scope that was made by hand. Recalls of damaged scenes, with paths that the strip lacks too, are compared with recalls by such scopes.
- Which values a table moves and which stay, against a plain model, and which path a bad table's refusal names.
- Which safes still fail the load after a table, and how the others are written.
- That ten safes on each of 128 channels of 290 fields make a full recall take at most three times as long (test/safes_speed.sh). It takes about twice as long.
- The order of `paths` and of the safes that are listed, each field's kind, `parent_paths`, and saving scenes, safes and scopes as JSON or bytes.
- That a strip doesn't build if it has a skipped field, an empty array, a List whose items have no fields, a Map or a Set (test/refused_strips.sh).
- That a List with a huge, damaged count is refused at once, and that a List of 150,000 records is recalled or renamed in good time.

That no two stored values share a path, including those inside a variant or a List, is checked on every store and recall.
