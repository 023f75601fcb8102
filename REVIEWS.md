# Reviews

## 2027-01-07, at 228bd68
No bug found.

### What was tried
All of it was through programs that import the package.
- About 45 ways to write a range, each with a stored value at or past its limit: constants, hex, open ends, Decimals, Durations, NaN, comments inside a rule, tuples, Box and Frozen. No bad value got in, and no listed range left out a value that fits.
- Renames between real pairs of builds: into and out of a parent, a variant into a record, an optional into a record, a List into an array, chains, swaps, and the same scene opened twice.
- Saving -0.0, NaN, an infinity, the lowest i128 and odd text. A JSON or bytes show file that's cut short at any byte is refused, and so is JSON with a path twice.
- Size. With 128 channels of 2,049 fields, a table of 2,049 renames takes 71 ms and a full recall 55 ms. A scope that lists every path takes 0.9 s, and clearing 38,400 safes one by one takes 6 s. An array of 48,000 floats, a List of 100,000 records and a variant that's 1,000 deep are all recalled.

### For the owner to decide
Each of these does what the ticket, README.md or NOTES.md says, but could hurt an engineer. The worst is first.
1. **A table that swaps or shifts fields is accepted, and then recalls values into the wrong ones.** With `left` to `right` and `right` to `left`, a scene of `left` 1 and `right` 2 recalls as 1 and 2, and nothing is reported. Say a build adds a band in front of three, and lists `bands.2` to `bands.3`, `bands.1` to `bands.2` and `bands.0` to `bands.1`. A scene of 1, 2, 3 over a live 0, 0, 0, 0 gives 1, 2, 0, 3, where 0, 1, 2, 3 was meant. The only hint is that `bands.2` isn't in the scene. Should such a table be refused, or followed?
2. **Opening an old scene, saving it and opening it again can change what it recalls.** This build has `gain.level` and a new `pad`, and the table is `gain` to `gain.level`. An old `gain` of 40 is recalled the first time. The saved scene still lacks `pad`, so the next opening moves the 40 to `gain.level.level`, and it's reported and not recalled. The same happens to every scene of the last build, as soon as a build adds any field. Listing `gain.level` to itself cures it, as README.md says, but a table without that is accepted. The other way round, with `gain` to `preamp` and `trim` to `gain`, an old `trim` is only recalled from the second opening on.
3. **A rule that panics on one channel's stored value ends the whole recall, and with it a plain program.** It doesn't take a damaged file. This build has `levels: [Int; 4]` and `where every i in 0..used { levels[i] <= 10 }`, and an older one with eight levels stored `used` 6. `recall_scene` stops with "The index is out of range", where rule 3 would refuse that one strip and go on.
4. **A saved safe doesn't follow a rename, though the scene does.** With `gain` to `preamp`, a show's safe on `gain` fails the load, and is listed. After `load_rest`, the old scene's `gain` of 40 now reaches the unprotected `preamp`, which it couldn't before there was a table.
5. **A setting that's renamed inside a variant or an optional can't be followed,** since a new path can't be below one. If `delay(time)` becomes `delay(ms)`, a stored 250 is reported and left out, and the live delay keeps its own. Nor can `g: Int?` become `g: Int`. With `g.some` to `g`, the strip is refused for the wrong kind of value.
6. **Two natural ways to write a range aren't read as one.** They are `type Hz = distinct Int where 20 <= Int(it) <= 200` and `where every i in 0..2 { -15 <= gains[i] <= 15 }`. Both are enforced, but `fields` lists the whole of Int, and the second one's refusal names `gains` and not the item.

## 2027-01-07, at dd914c0
Two small bugs found. Neither lets a bad value in or changes a field that it shouldn't.

### Bugs
1. **A bound that's a named constant is left out of the range, if the constant is worked out.**
   - Input: `const rate: F64 = 48000.0`, `const nyquist = rate / 2.0` and `type G = F64 where 20.0 <= it <= nyquist`, for a field `g`. The scene has `g` 30000.0.
   - Right answer: `fields` lists 20 to 24000, and the refusal is `out_of_range` with that range. SPEC.md says that a refusal names the range, and README.md that a bound can be a named constant in a condition that compares just `it`.
   - What it did: `fields` lists "at least 20.0". The refusal is ``g: the recall would break the rule `20.0 <= it <= nyquist` (its range is at least 20.0)``, so the engineer gets a range that includes the value, and never learns the limit.
   - It's the same with `const limit = 500ms * 2`, `Duration.from_ms(500)`, or `names.size` of a constant List. `const limit: F64 = 15.0` and `const limit = 500ms` are read.
2. **A NaN that was stored as an F64 is a bad value for a field that's now an F32.**
   - Input: the older build stored `x: F64` as NaN, and `fader` -6. This build has `x: F32`, with no rule. The scope is full.
   - Right answer: the strip is recalled. NOTES.md says that a field may change between sizes of float and takes any value that it can hold exactly, and that a NaN is the same as any other. For the same reason, if `x` is safe and is already NaN, nothing is held back.
   - What it did: it refused the strip with "x: NaN can't be held exactly". With the safe, it listed `x` as held back. From F32 to F64 both answers are right, and an F64's -Infinity is recalled into an F32.

### What was tried
All of it was through projects that add the package with `stet add`.
- README.md's three examples, and about 35 more strips: tables, refined variants, generic records, claims as rules, `time.Date`, and bounds that are constants of each kind.
- `stet release` of six importers, with recursive types, a Box, 201 fields, or a record that has a claim in a strip of 44 fields. All were released, the slowest in 31 s. A strip whose claim can't be tested on a recalled value is refused at release.
- Two million JSON and bytes show files with up to three bytes changed. The 493,123 that loaded were renamed and recalled, with and without safes. None panicked or changed the safe fields that I checked. Three million random F32s and F64s came back from JSON bit for bit.
- Saved safes and old scenes across pairs of builds, as below.
- Size, with 128 channels of 2,049 fields. Saving and loading takes 0.2 s, and a recall with every field safe by name 0.4 s. The slowest were a scope of 512 patterns, at 9 s, and asking `is_safe` of every field under `sends.*.level`, at 6 s. A strip with an array of 400,000 floats builds and recalls in 5 s.

### For the owner to decide
Each of these does what the ticket, README.md or NOTES.md says, but could hurt an engineer. The worst is first.
1. **A saved safe can load without complaint and protect less than it did.** A show has `preamp` safe, which covers `preamp.phantom`. A new build moves that to `phantom`, and lists the rename. `Safes.load` succeeds, and the old scene now switches phantom power on. Likewise, a saved `*.gain` stops covering `comp.gain` when `comp` becomes an optional, and still loads because it fits `preamp.gain`. Unlike the last review's fourth gap, nothing warns of either.
2. **A List that moves can leave some of its items behind, and take another field's.** The old build stored an array `sends` of 1, 2 and a List `extra` of 7, 8, 9. This build has only a List `sends`, and the table is `extra` to `sends`. It's recalled as 1, 2, 9, with `extra.0` and `extra.1` reported as not in the strip. If the array is renamed to `aux` as well, a live 0, 0 becomes 0, 0, 9, and an empty live List is refused. Should a List move whole or not at all?
3. **Adding a setting to a variant's case makes old scenes fail, depending on what's live.** `delay(time)` becomes `delay(time, mix)`. An old delay is recalled if the channel has a delay in now. If its insert is off, the whole strip is refused, since a case's values can't have defaults. Holding a record in the case avoids that, which README.md doesn't suggest.
4. **Changing a field from F64 to F32 refuses most old scenes.** A stored -6.3 "can't be held exactly", and takes the rest of the strip with it.
5. **An importer can't print a report or an `Outcome`.** `"{report}"` doesn't build in a project that adds the package, though tests/older_callers.tests prints one from inside it. Its lists and a `Refusal` do print.
