# Notes

## Rules that must always hold
1. Whatever I leave out of the scope stays exactly as it was.
2. A stored value that's out of range is never clamped or rounded. The recall of that strip is refused, and I'm told the path and the range, or the rule if its bound can't be read.
3. A refused recall changes nothing on that strip, and doesn't stop the other channels.
4. Each path names exactly one field, and a parent's path covers every field below it and no other.
5. Recalling with the full scope gives me back exactly the strip that I stored.
6. A scene from an older build never disturbs a setting that it doesn't hold.
7. A field that's safe on a channel is never changed by a recall that's given those safes, whatever the scope and whatever the scene holds.
8. Everything else is recalled or refused exactly as if I had left the safe fields out of the scope myself.
9. A value that a table of renames has moved is recalled, refused or held back exactly as if the scene had stored it at its new path.
10. A table of renames never drops a stored value or alters one. Only paths change.
11. A rename never takes a field out from under a saved safe that has been through the same table.
12. A table never moves a value off this build's fields, except along with the List, variant or optional that holds it.
13. A List, variant or optional that moves never takes in another field's values.

## Other rules
- A bad stored value doesn't refuse a recall if its field is out of scope. Leaving the field out is how an engineer rescues the rest of an old scene.
- Bands and channels count from 0, so `eq.bands.2` is the third band.
- If a scene lacks some fields, they keep their live values, even with the full scope.
- A bound that can't be read is enforced, but is left out of the range that's listed and of a refusal's `range`. A refusal that quotes a rule states no range in its words, whatever the rule.
- A Duration's own limits, of about 36,000 years each way, aren't listed. A refusal's words give them only if a value is past them and no declared bound rules it out.
- If a strip's rule panics, as `where gain.abs() <= 15` does on the lowest Int, the recall panics too, and doesn't reach the later channels.
- A stored value whose path this build doesn't have is left out, and doesn't refuse the recall. So a renamed field counts as one that was removed and one that's new, unless the scene is put through a table of renames.
- If the scene has no value for a variant or a List itself, it's kept whole, and anything stored below its path is reported as left out. So an array that has become a List isn't recalled.
- A stored value of another kind refuses the recall, even a whole number for a float, since its unit may have changed too. A field may change between sizes of integer, sizes of float or numbers of decimal places, and then takes any stored value that it can hold exactly. The exception is a NaN that was stored as an F64, which an F32 field refuses as inexact.
- An F32 at the very end of a range may be outside it as an F64, as 0.7 is for `0.7 <= it`. It's then refused, and shown with all of its digits. An F64 that's at an F32 field's open bound is shown as that bound.
- A variant's case is stored by its name, and one that this build lacks refuses the recall.
- What a variant or a List holds is stored, and named in refusals, below the field's path, as in `insert.delay.time`, `gate.some.hold` or `groups.0`. A scope can't name those paths.
- If a recall brings in a record that the live strip doesn't have, such as an inserted effect, a setting that the scene lacks takes its declared default. It's refused if there's no default, or if the scene has nothing at all of that record.
- Rules about several fields are tested on the strip as the recall would leave it, so a narrow scope can be refused where a wider one isn't.
- A stored value that's out of range is refused as that, even if it breaks another rule too.
- If several values are bad, the refusal names just one. Its `range` is that field's whatever the reason, even if the value is missing.
- The empty path names nothing, and a scope with no paths recalls nothing. A strip that's itself a variant, an optional or a List has only that path, so it's recalled with the full scope.
- Choosing a channel that the console lacks fails the whole call before anything changes. A chosen channel that the scene lacks is left alone. Choosing one twice is the same as once.

### Patterns
- In a scope or a safe, `*` stands for one whole name or index. A pattern means what listing the field paths and parent paths that it fits would mean, and is refused as unknown if there are none.
- So a pattern never picks out part of a variant, an optional or a List. Nor does it fit a path that only an older scene has: `eq` covers a stored `eq.pad`, but `eq.*` doesn't.

### Safes
- A safe is a path or a pattern, on one channel or on every channel, or else the whole of one channel. A parent's path covers all that's below it.
- Safes are listed in the order that they were set. Setting one twice is the same as once. Clearing takes away only the safe that was set in those same terms, and says whether there was one.
- A negative channel is refused, whether I set, clear, ask or recall. A safe on a channel that the console lacks is kept, and does nothing.
- What a safe covers is treated as out of scope. A bad stored value there refuses nothing, no rule is run on it, and nothing there is reported as missing from the scene or the strip. A safe can still get a strip refused, by a rule about several fields.
- A recalled channel's report lists the fields that were held back, in the strip's order. They're in scope and safe, and the scene would have changed them or has a bad value for them. A variant, an optional or a List is listed by its own path.
- A field isn't held back if the scene has its live value in another form, such as an F32 for an F64, or 1.50 for 1.5. -0.0 isn't the same as 0.0. One NaN is the same as another, except that an F64's is a bad value for an F32 field, and so is held back even from a live NaN.
- A chosen channel that's wholly safe counts as recalled, if the scene has it.
- With 128 channels of 290 fields and ten safes on each, a full recall takes at most about three times as long as with none.

### Saving safes and scopes
- They're saved apart from any scene, and as they were written, so a parent, a pattern, a whole channel or the full scope also covers the fields that a later build adds. Storing a scene still stores the safe fields.
- A load fails if any path or pattern is unknown to this build, or any channel is negative. It lists them all, each safe with its channel. I can then ask on purpose to load the rest, which may be nothing. That leaves out a safe on a negative channel too.

### Renames
- A table lists old paths, each with a new one. Putting a scene or a stored strip through it gives another, with its values in the same order. Saved scopes don't go through it.
- A value at or below an old path moves to the same place at or below the new one, even if this build has no field there, so long as rule 12 allows it. Only whole names match, and the longest old path that covers the value is used. So renaming a path to itself keeps it out of its parent's rename.
- A value moves just once each time. If a field has been renamed twice, both of its old paths need the latest name.
- A value doesn't move to a path that the strip came with a value for, even if that one moves away. If two would move to one path, the earlier rename wins. The loser stays at its old path, and doesn't try a shorter rename.
- A variant, an optional or a List stays if the strip came with another field's value at or below its new path, even one that moves away, or if an earlier rename moves one there. Once it has moved, no other field's value moves in below it. Whatever was stored below its old path counts as its own.
- One that the strip came with at its new path hasn't moved, so a value may still move to a free path below it. That includes one that moved before the scene was saved.
- If a variant, an optional or a List stays, so does what it holds, apart from anything that has a longer old path of its own.
- Nothing moves in a stored strip that has a value for every one of this build's fields, and none outside them, since this build may have stored it.
- A table is refused as unknown if a new path isn't one of this build's field paths or parent paths. It's also refused for an empty old path, a `*` anywhere in either path, or the same old path twice. The refusal names the first such path in the table.
- Failing those, it's refused if one rename's new path is another's old path, not counting renames of a path to itself, and the first such new path is named. Only the same path counts, and not one that's above or below it.

### Saved safes through a table
- A field is then safe on a channel just if a saved safe covers it there, by its own path or by an old path that the table leads to it. In an old path, `*` fits any name.
- Each safe is followed in the list by those for its fields that moved, and is left out if they're all that it covers. They're written as a parent or a pattern where that covers just those fields, as `tone.bands.*.gain` is for `eq.*.gain`, and otherwise field by field. Each is then cleared by itself.
- A safe that covers nothing either way, or whose channel is negative, stays as it was written, and fails the load.
