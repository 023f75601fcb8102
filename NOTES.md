# Notes

## Open questions
- **Does a bad stored value refuse a recall if its field is out of scope?** SPEC.md doesn't say. It doesn't here, since it wouldn't be copied, and leaving the field out is how an engineer rescues the rest of an old scene.
- **Is `eq.bands.2` the second band or the third?** Here it's the third. Bands and channels count from 0, as they do in the console's code.
- **What does the full scope do with a scene that lacks some fields?** It can't make the two strips equal, so the settings that the scene lacks keep their live values.

## Rules that must always hold
1. Whatever I leave out of the scope stays exactly as it was.
2. A stored value that's out of range is never clamped or rounded. The recall of that strip is refused, and I'm told the path and the range.
3. A refused recall changes nothing on that strip, and doesn't stop the other channels.
4. Each path names exactly one field, and a parent's path covers every field below it and no other.
5. Recalling with the full scope gives me back exactly the strip that I stored.
6. A scene from an older build never disturbs a setting that it doesn't hold.
