# Notes

## Open questions
- **Does a bad stored value refuse a recall if its field is out of scope?** SPEC.md doesn't say. It doesn't here, since it wouldn't be copied, and leaving the field out is how an engineer rescues the rest of an old scene.
- **Is `eq.bands.2` the second band or the third?** Here it's the third. Bands and channels count from 0, as they do in the console's code.
- **What does the full scope do with a scene that lacks some fields?** It can't make the two strips equal, so the settings that the scene lacks keep their live values.
- **Is every limit a "declared range"?** A few, such as `inner.gain <= limit` with a named constant, can't be read from the type (README.md says which). They're enforced and their refusals quote the rule, but the range that's listed, and that the refusal gives, leaves them out. So a gain of 16 can be refused beside a range that includes it. Refusing to build such a strip would be stricter, but would break ones that work today.
- **Should a recall survive a rule that panics?** `where gain.abs() <= 15` panics if a damaged scene holds the lowest Int. The recall panics too, and `recall_scene` doesn't reach the later channels. The alternative is to run each recall as an isolated task, which would cost a task and another copy of each strip.

## Rules that must always hold
1. Whatever I leave out of the scope stays exactly as it was.
2. A stored value that's out of range is never clamped or rounded. The recall of that strip is refused, and I'm told the path and the range.
3. A refused recall changes nothing on that strip, and doesn't stop the other channels.
4. Each path names exactly one field, and a parent's path covers every field below it and no other.
5. Recalling with the full scope gives me back exactly the strip that I stored.
6. A scene from an older build never disturbs a setting that it doesn't hold.

## Other rules
- A stored value whose path this build doesn't have is left out, and doesn't refuse the recall. So a renamed field counts as one that was removed and one that's new.
- If the scene has no value for a variant or a List itself, it's kept whole, and anything stored below its path is reported as left out. So an array that has become a List isn't recalled.
- A stored value of another kind refuses the recall, even a whole number for a float, since its unit may have changed too. A field may change between sizes of integer, sizes of float or numbers of decimal places, and then takes any stored value that it can hold exactly.
- An F32 at the very end of a range may be outside it as an F64, as 0.7 is for `0.7 <= it`. It's then refused, and shown with all of its digits.
- A variant's case is stored by its name, and one that this build lacks refuses the recall.
- What a variant or a List holds is stored, and named in refusals, below the field's path, as in `insert.delay.time`, `gate.some.hold` or `groups.0`. A scope can't name those paths.
- If a recall brings in a record that the live strip doesn't have, such as an inserted effect, a setting that the scene lacks takes its declared default. It's refused if there's no default, or if the scene has nothing at all of that record.
- Rules about several fields are tested on the strip as the recall would leave it, so a narrow scope can be refused where a wider one isn't.
- A stored value that's out of range is refused as that, even if it breaks another rule too.
- If several values are bad, the refusal names just one. It gives that field's range whatever the reason, even if the value is missing.
- The empty path names nothing, and a scope with no paths recalls nothing. A strip that's itself a variant, an optional or a List has only that path, so it's recalled with the full scope.
- Choosing a channel that the console lacks fails the whole call before anything changes. A chosen channel that the scene lacks is left alone. Choosing one twice is the same as once.
