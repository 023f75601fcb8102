# scenes
This Stet package stores a mixing console's scenes, and recalls just the parts that the engineer chooses, such as the equaliser and fader on channels one to eight. It works with any console's own record type for a channel strip, and with scenes that an older build saved.

Each field of the strip gets a *path*, such as `eq.bands.2.gain`, and a range. A *scope* lists the paths to recall, and a parent such as `eq` covers every field below it. A stored value that's out of range is never clamped. That strip's recall is refused instead, and the strip doesn't change.

## Storing and recalling a scene
Add the package to your project with `stet add PATH/TO/THIS/FOLDER desk/scenes`. This program then stores two channels, and recalls their equalisers and faders. Channels and array items count from 0.

```stet
import json
import desk/scenes { Scene, Scope }

type Gain = Int where -15 <= it <= 15
data Band { gain: Gain = 0 }
data Equaliser { bands: [Band; 3] = [Band {}; 3] }
data Strip { preamp: u8 = 20, eq: Equaliser = Equaliser {}, fader: F64 = 0.0 }

fn main() {
  Console.print(scenes.paths<Strip>().join(" "))
  show_file = json.encode(scenes.store_scene([Strip { preamp: 50, fader: -6.0 }; 2]))

  var scene = json.decode<Scene>(show_file)
  scene.strips[1].values["eq.bands.2.gain"] = :whole(18)  // An older build allowed this.

  var console = [Strip {}; 2]
  outcomes = scenes.recall_scene(edit console, scene, [0, 1], Scope.of(["eq", "fader"]))
  for channel, strip in console {
    Console.print("Channel {channel} has preamp {strip.preamp} and fader {strip.fader}.")
    if outcomes[channel] is :refused(refusal) { Console.print("{refusal}") }
  }
}
```
```text
preamp eq.bands.0.gain eq.bands.1.gain eq.bands.2.gain fader
Channel 0 has preamp 20 and fader -6.
Channel 1 has preamp 20 and fader 0.
eq.bands.2.gain: 18 is outside its range, -15 to 15
```

Both preamps were left alone, since they're out of scope. Channel 1 was refused, so its fader didn't move either. Every channel gets an `Outcome`. A refused one has a path, a reason and a range, and a recalled one lists the paths in scope that only the scene has, or only the strip. There's a longer example in demo/main.stet.

- `store` and `recall` do the same for one strip. You can save a scene or a stored strip with `json` or `bytes`, and any build can recall it.
- `fields` gives each field's path, kind and range, and whether it's an F32, and `parent_paths` lists the paths above the fields.
- `Scope.full()` covers everything. `Scope.of` fails with `UnknownPath` if a path fits nothing.
- `Scope.of` also takes *patterns*, in which `*` stands for one whole name or index, as in `eq.bands.*.gain`. A variant, an optional or a List is one field, so neither a path nor a pattern can pick out part of one.

Later sections cover [safes](#safes), which protect fields whatever the scope, and tables of [renames](#renames), which let old shows follow fields that have moved.

## What's proved
The proofs are for the strip in proved.stet, which has records, an array, a tuple, variants, an optional and a List. They cover any live strip, stored strip, scope, safes and table of renames. They say nothing of a call that panics, as a recall does if one of your type's rules does.

These are proved of recalls:
- A field stays exactly as it was if it's out of scope, or if the scene has no value for it.
- A recalled field has exactly the stored value, so one that's out of range is refused. A refused recall changes nothing.
- A recall is refused only if the stored values that are in scope, with the live ones for the rest, don't make a valid strip. If the refusal quotes a value, that value is in scope and is stored at the path that's named.
- Storing a strip and recalling it with the full scope, or with all that `paths` lists, gives back that strip.
- A scene holds each channel in its own place. Each chosen channel is recalled or refused by itself, and the others don't change.

These are proved of paths and scopes:
- `paths` lists each field once, and none is below another. `store` gives a value for each of them, and stores nothing outside them.
- `Scope.of` accepts exactly the paths of fields and of their parents, and the patterns that fit any of those, name by name. The scope covers those paths and every field below them, and nothing else.

These are proved of safes:
- A field is safe on a channel just if a safe covers it there. It's then never changed by a recall that's given those safes.
- A recall with safes leaves the same strip as if you had left what's safe out of the scope, and is refused in the same cases. A wholly safe channel is never refused.
- Setting or clearing a safe affects no other. Setting one is refused just if its channel is negative or its path fits nothing.
- Loading safes or a scope gives exactly what was stored, or fails and lists exactly those that this build can't use. `load_rest` gives all of the others.

These are proved of renames:
- A table is refused in just the cases that [Renames](#renames) gives.
- A table keeps every stored value, unaltered, on its channel and in its order. One that has moved is recalled like any other.
- Each value either stays at its old path, or moves by the rename with the longest old path that covers it. It never moves to a path that the strip came with.
- A value that's at one of this build's field paths ends up at one, unless the variant, optional or List that holds it takes it along. If one of those moves, all that ends up at or below it was stored at or below it.
- If this build stores a strip, putting it through any table and recalling it with the full scope gives back that strip. That doesn't extend to an older scene that was renamed and then saved, whose values may move again the next time.
- Once saved safes have been through a table, those that load protect just the fields that they covered, by their own paths or by old paths that the table leads there.

## What's only tested
- Tests check how a setting is stored, such as a Duration in microseconds. The proofs only show that storing and recalling agree on it.
- They check the ranges that are listed and named, that those are the ones enforced, and that no value is called outside a range that includes it. Most ranges are read from a rule's source. That reading never decides whether a value fits, so a slip in it can't let a bad value in.
- They compare recalls of damaged scenes with plain models. That checks which field and value a refusal blames and why, the lists `not_in_scene`, `not_in_strip` and `held_back`, and that safes give the same refusal as a narrower scope would.
- They compare which values a table moves, beyond the rules above, with a plain model. They also check which path a bad table's refusal names, which safes still fail the load after a table, and how the others are written.
- They check the order of paths and of safes, each field's kind, `parent_paths`, saving as JSON or bytes, which strips don't build, and this page's examples.
- They check that ten safes on each of 128 channels of 290 fields make a full recall take at most three times as long. It takes about twice as long. A List with a huge, damaged count is refused at once, and one of 150,000 records is recalled or renamed in good time.

That no two stored values share a path, including those inside a variant or a List, is checked on every store and recall.

## Safes
A safe protects fields from every recall that's given it. It's a path or a pattern, on one channel or on all of them, or else it's a whole channel.

```stet
import desk/scenes { Safes, Scope }

data Strip { preamp: u8 = 20, fader: F64 = 0.0 }

fn main() {
  var safes = Safes<Strip>()
  safes.set(:every_channel("preamp"))
  safes.set(:one_channel(1, "fader"))

  var console = [Strip {}; 2]
  scene = scenes.store_scene([Strip { preamp: 50, fader: -6.0 }; 2])
  for outcome in scenes.recall_scene_with_safes(edit console, scene, [0, 1], Scope.full(), safes) {
    if outcome is :recalled(report) { Console.print(report.held_back.join(" ")) }
  }
}
```
```text
preamp
preamp fader
```

- `held_back` lists the fields that are in scope and safe, and that the scene would have changed or has a bad value for. `recall_with_safes` recalls one strip as a given channel.
- Setting a safe twice is the same as once. `clear` takes away the safe that was set in those same terms, and returns whether there was one. `list` gives the safes as they were written, and `is_safe` says whether any covers a field.
- `set`, `clear`, `is_safe` and `recall_with_safes` fail with `NegativeChannel` if they're given one. `set` fails with `UnknownPath` if its path fits nothing.
- A safe can get a strip refused, if keeping one field would break a rule about several, such as `low < high`.

To save safes or a scope with `json` or `bytes`, call their `store`. They're kept as written, so they also cover any fields that a later build adds under them. `load` fails with `UnknownSafes` or `UnknownPaths`, which lists all that this build can't use, including any safe on a negative channel. Once the engineer has seen that list, `load_rest` loads the rest, which may be nothing.

## Renames
When a build renames or moves a field, write that down once in a table. Put every scene and all the saved safes that you open through it, and use `rename` for one stored strip. Scopes, safes, reports and refusals then use the new paths. Saved scopes can't go through a table.

```stet
import desk/scenes { Renames, Safes, Scope, StoredSafes }

data OldStrip { mic_gain: u8 = 40, level: F64 = -6.0 }
data Strip { preamp: u8 = 20, fader: F64 = 0.0 }

fn main() {
  // An older build saved these with the show.
  old_scene = scenes.store_scene([OldStrip {}])
  old_safes = StoredSafes { safes: [:every_channel("mic_gain")] }

  renames = Renames<Strip>.of([("mic_gain", "preamp"), ("level", "fader")])
  scene = scenes.rename_scene(old_scene, renames)
  safes = Safes<Strip>.load(scenes.rename_safes(old_safes, renames))

  var console = [Strip {}]
  _ = scenes.recall_scene_with_safes(edit console, scene, [0], Scope.full(), safes)
  Console.print("The preamp is {console[0].preamp} and the fader is {console[0].fader}.")
}
```
```text
The preamp is 20 and the fader is -6.
```

`Renames.of` fails with `UnknownPath` if a new path isn't a field's or a parent's. It fails with `BadRename` for an empty old path, a `*` in either path, the same old path twice, or a new path that's the old path of a rename to somewhere else. So a table can't swap fields or shift an array's items along, since a show doesn't say which build saved it. Paths that only overlap, as in `eq` to `tone` with `tone.hpf` to `low_cut`, aren't refused.

### Which values move
- A value at or below an old path moves to the same place at or below the new one. The longest old path that covers it is used, so renaming a path to itself keeps it out of its parent's rename.
- A value moves just once. If you rename a field again, change its earlier rename to the latest name too.
- A value stays if the strip came with one at the new path, or if an earlier rename moves one there.
- A variant, an optional or a List also stays if another field's value is below its new path, in either of those ways. What it holds stays with it. Once it has moved, nothing else moves in below it.
- A value at one of this build's field paths only moves to another, unless what holds it takes it along. So with `hpf` to `hpf.freq`, a scene that already has `hpf.freq` and `hpf.on` keeps both.
- A strip that has just this build's fields is left as it is, since this build may have stored it.

### Limits of saved safes
- Safes that skip the table may load without complaint and protect less, as `preamp` doesn't cover a `preamp.phantom` that's now `phantom`.
- Through the table, they may protect more than was meant. With that rename, a `preamp` that this build saved makes `phantom` safe too. A safe that still covers nothing fails the load.
- A pattern can stop covering a record that became optional. If `comp` does, `*.gain` no longer covers its gain, and still loads if it fits another field. Make `comp` itself safe.

## What a strip can hold
A strip can hold integers, floats, Decimals, Durations, Bools and Text, and refined or distinct types over them. It can have records, tuples, arrays, variants, optionals and Lists, to any depth. It doesn't build if it has a Map, a Set, an empty array, or a List whose items have no fields.

The module that calls the package has to be able to name all of the strip's types, so make them `pub` if they're in another. A record with private fields opts in with `pub Strip is scenes.Recallable { may read, build }`. It can't `skip` a field, so leave meters and the like out of the scope instead.

### Which bounds are read
A range is a `where` on the field's type, or on a type that holds it, as in `where -15 <= inner.gain <= 15, bands[2].gain <= 6` or `where bands.all(band => band.gain <= 15)`. Commas split a `where` into conditions, and two kinds of bound are read from each.
- **A number or a duration that's written out** is read if it's compared with a field by `<`, `<=`, `>`, `>=` or `is 1..=20`. The field may be further down, by names and written-out indexes, or be each item in an `every` or an `all`. The comparison may be joined to others by `and`, but can't be part of an `or`, a `not` or an `if`.
- **A constant, or arithmetic on integers,** is read only if the whole condition just bounds `it` or one of the record's own fields, as in `type Gain = Int where -limit <= it <= limit`. There `==` is read too. So put a comma between such conditions, and not `and`. The constant may be negated, and its value has to be one of these:
  - a number or a duration that's written out
  - arithmetic on integers and on such integer constants, with no call but `min`, `max` or a conversion
  - arithmetic on written-out floats and on such constants that have no written type, as in `const rate = 48000.0` and `const nyquist = rate / 2.0`

No other bound is read. That leaves out `nyquist` if it's `const rate: F64`, a constant of `500ms * 2` or `names.size`, `inner.gain <= limit`, and `20 <= Int(it)`. If a chain has other arithmetic or a call in it, as `20.0 <= it <= rate / 2.0` does, neither of its ends is read.

Any other rule is enforced too, such as `low < high` or a bound that isn't read, but it doesn't narrow the range that's listed or that a refusal has. Its refusal quotes the rule and states no range in its words. It names the field that the rule is about, or a parent if it's about several.

A rule is run on stored values that may be damaged. If it panics, so does the recall, which doesn't reach the later channels. `gain.abs() <= 15` panics on the lowest Int, and `-15 <= gain <= 15` never does.

## Claims about your own strip
Your own strip runs the same code as the one that's proved. If a claim of yours relies on the package's, or a record in your strip has a claim, they're proved again for your strip's type. Your claims can say `safes.covers(channel, field)` for `is_safe`. The script test/importer_proofs.sh proves such claims for a record of 33 fields, with and without safes. That hasn't always worked for one of 44, so group a wider one into sections.
