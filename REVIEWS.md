# Reviews

## 2027-01-07, at 228bd68
No bug found.

### What was tried
All of it was through programs that import the package.
- About 45 ways to write a range, each with a stored value at or past its limit: constants, hex, open ends, Decimals, Durations, NaN, comments inside a rule, tuples, Box and Frozen. No bad value got in, and no listed range left out a value that fits.
- Renames between real pairs of builds: into and out of a parent, a variant into a record, an optional into a record, a List into an array, chains, swaps, and the same scene opened twice.
- Saving -0.0, NaN, an infinity, the lowest i128 and odd text. A JSON or bytes show file that's cut short at any byte is refused, and so is JSON with a path twice.
- Size. With 128 channels of 2,049 fields, a table of 2,049 renames takes 71 ms and a full recall 55 ms. A scope that lists every path takes 0.9 s, and clearing 38,400 safes one by one takes 6 s. An array of 48,000 floats, a List of 100,000 records and a variant that's 1,000 deep are all recalled.

### For the owner to decide
Each of these does what the ticket, README.md or NOTES.md says, but could hurt an engineer. The worst is first.
1. **A table that swaps or shifts fields is accepted, and then recalls values into the wrong ones.** With `left` to `right` and `right` to `left`, a scene of `left` 1 and `right` 2 recalls as 1 and 2, and nothing is reported. Say a build adds a band in front of three, and lists `bands.2` to `bands.3`, `bands.1` to `bands.2` and `bands.0` to `bands.1`. A scene of 1, 2, 3 over a live 0, 0, 0, 0 gives 1, 2, 0, 3, where 0, 1, 2, 3 was meant. The only hint is that `bands.2` isn't in the scene. Should such a table be refused, or followed?
2. **Opening an old scene, saving it and opening it again can change what it recalls.** This build has `gain.level` and a new `pad`, and the table is `gain` to `gain.level`. An old `gain` of 40 is recalled the first time. The saved scene still lacks `pad`, so the next opening moves the 40 to `gain.level.level`, and it's reported and not recalled. The same happens to every scene of the last build, as soon as a build adds any field. Listing `gain.level` to itself cures it, as README.md says, but a table without that is accepted. The other way round, with `gain` to `preamp` and `trim` to `gain`, an old `trim` is only recalled from the second opening on.
3. **A rule that panics on one channel's stored value ends the whole recall, and with it a plain program.** It doesn't take a damaged file. This build has `levels: [Int; 4]` and `where every i in 0..used { levels[i] <= 10 }`, and an older one with eight levels stored `used` 6. `recall_scene` stops with "The index is out of range", where rule 3 would refuse that one strip and go on.
4. **A saved safe doesn't follow a rename, though the scene does.** With `gain` to `preamp`, a show's safe on `gain` fails the load, and is listed. After `load_rest`, the old scene's `gain` of 40 now reaches the unprotected `preamp`, which it couldn't before there was a table.
5. **A setting that's renamed inside a variant or an optional can't be followed,** since a new path can't be below one. If `delay(time)` becomes `delay(ms)`, a stored 250 is reported and left out, and the live delay keeps its own. Nor can `g: Int?` become `g: Int`. With `g.some` to `g`, the strip is refused for the wrong kind of value.
6. **Two natural ways to write a range aren't read as one.** They are `type Hz = distinct Int where 20 <= Int(it) <= 200` and `where every i in 0..2 { -15 <= gains[i] <= 15 }`. Both are enforced, but `fields` lists the whole of Int, and the second one's refusal names `gains` and not the item.
