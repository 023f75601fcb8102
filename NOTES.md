# Notes

## Rules that must always hold
1. Whatever I leave out of the scope stays exactly as it was.
2. A stored value that's out of range is never clamped or rounded. The recall of that strip is refused, and I'm told the path and the range, or the rule if its bound can't be read.
3. A refused recall changes nothing on that strip, and doesn't stop the other channels.
4. Each path names exactly one field, and a parent's path covers every field below it and no other.
5. Recalling with the full scope gives me back exactly the strip that I stored.
6. A scene from an older build never disturbs a setting that it doesn't hold.
7. A field that's safe on a channel is never changed by a recall that's given those safes, whatever the scope and whatever the scene holds.
8. Everything else is recalled or refused exactly as if I had left the safe fields out of the scope myself.
9. A value that a table of renames has moved is recalled, refused or held back exactly as if the scene had stored it at its new path.
10. A table of renames never drops a stored value or alters one. Only paths change.
11. A rename never takes a field out from under a saved safe that has been through the same table.
12. A table never moves a value off this build's fields, except along with the List, variant or optional that holds it.
13. A List, variant or optional that moves never takes in another field's values.

## Other rules
These are the ones that neither SPEC.md nor README.md gives.

### Scopes and channels
- The empty path names nothing, and a scope with no paths recalls nothing. A strip that's itself a variant, an optional or a List has only that path, so it's recalled with the full scope.
- A pattern doesn't fit a path that only an older scene has: `eq` covers a stored `eq.pad`, but `eq.*` doesn't.
- Choosing a channel that the console lacks fails the whole call before anything changes. A chosen channel that the scene lacks is left alone. Choosing one twice is the same as once.

### Scenes from other builds
- A stored value whose path this build doesn't have is left out, and doesn't refuse the recall. So without a table of renames, a renamed field counts as one that was removed and one that's new.
- A stored value of another kind refuses the recall, even a whole number for a float, since its unit may have changed too.
- A field may change between sizes of integer, sizes of float or numbers of decimal places, and then takes any stored value that it can hold exactly. The exception is a NaN that was stored as an F64, which an F32 field refuses as inexact.
- A variant's case is stored by its name, and one that this build lacks refuses the recall. What a variant or a List holds is stored, and named in refusals, below the field's path, as in `insert.delay.time`, `gate.some.hold` or `groups.0`.
- If the scene has no value for a variant or a List itself, it's kept whole, and anything stored below its path is reported as left out. So an array that has become a List isn't recalled.
- If a recall brings in a record that the live strip doesn't have, such as an inserted effect, a setting that the scene lacks takes its declared default. It's refused if there's no default, or if the scene has nothing at all of that record.

### Refusals
- Rules about several fields are tested on the strip as the recall would leave it, so a narrow scope can be refused where a wider one isn't.
- No rule is run on a stored value that's out of scope or safe, and a bad one there refuses nothing. Leaving it out is how an engineer rescues the rest of an old scene.
- If several values are bad, the refusal names just one. A value that's out of range is refused as that, even if it breaks another rule too. The refusal's `range` is that field's whatever the reason, even if the value is missing.
- An F32 at the very end of a range may be outside it as an F64, as 0.7 is for `0.7 <= it`. It's then refused, and shown with all of its digits. An F64 that's at an F32 field's open bound is shown as that bound.
- A Duration's own limits, of about 36,000 years each way, aren't listed. A refusal's words give them only if a value is past them and no declared bound rules it out.

### Safes
- Safes are listed in the order that they were set, and are saved apart from any scene. One on a channel that the console lacks is kept, and does nothing.
- Nothing that's safe is reported as missing from the scene or the strip. A chosen channel that's wholly safe counts as recalled, if the scene has it.
- Fields that were held back are listed in the strip's order, and a variant, an optional or a List by its own path.
- A field isn't held back if the scene has its live value in another form, such as an F32 for an F64, or 1.50 for 1.5. -0.0 isn't the same as 0.0. One NaN is the same as another, except that an F64's is a bad value for an F32 field, and so is held back even from a live NaN.

### Renames
- Only whole names match an old path. A value moves even if this build has no field at its new path, so long as rule 12 allows it.
- A value that the strip came with is in the way of another even if it moves away itself. A value that has to stay doesn't try a shorter rename.
- Whatever was stored below a variant, an optional or a List counts as its own. If that stays, anything in it that has a longer old path of its own can still move.
- A variant, an optional or a List that the strip came with at its new path hasn't moved, so a value may still move to a free path below it. That includes one that moved before the scene was saved.
- A bad table's refusal names the first path that's at fault. A new path that's also an old one is named only if there's no other fault.

### Saved safes through a table
- In an old path, a safe's `*` fits any name.
- Each safe is followed in the list by those for its fields that moved, and is left out if they're all that it covers. They're written as a parent or a pattern where that covers just those fields, as `tone.bands.*.gain` is for `eq.*.gain`, and otherwise field by field. Each is then cleared by itself.
- A safe that covers nothing either way, or whose channel is negative, stays as it was written, for the load to list.
