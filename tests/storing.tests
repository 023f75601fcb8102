// What a stored strip holds, and saving it.
import bytes
import json
import scenes { StoredStrip }
import /tests/helpers/console { Exotic, Preamp, Strip }

test "a stored strip has one value for each path" (strip: Strip, exotic: Exotic) {
  expect scenes.store(strip).values.keys() == scenes.paths<Strip>()
  expect scenes.store(exotic).values.keys() == scenes.paths<Exotic>()
}

test "each value is under its own field's path" {
  var strip = Strip { name: "Kick", fader: -6.5 }
  strip.eq.bands[2].gain = 4
  strip.eq.bands[1].shape = :notch

  values = scenes.store(strip).values
  expect values["name"] == :text("Kick") and values["fader"] == :real(-6.5)
  expect values["eq.bands.2.gain"] == :whole(4) and values["eq.bands.1.gain"] == :whole(0)
  expect values["eq.bands.1.shape"] == :choice("notch")
}

// Show files outlive builds, so this form mustn't change. Quotes keep 64-bit numbers exact.
test "a stored strip's JSON keeps its form" {
  expect json.encode(scenes.store(Preamp { gain: 32, phantom: true }))
    == `{"values":{"gain":{"whole":"32"},"phantom":{"flag":true}}}`
}

test "a stored strip survives being saved" (strip: Strip, exotic: Exotic) {
  for stored in [scenes.store(strip), scenes.store(exotic)] {
    // They're compared as they print, since a NaN doesn't equal itself.
    expect "{json.decode<StoredStrip>(json.encode(stored))}" == "{stored}"
    expect bytes.try_decode<StoredStrip>(bytes.encode(stored)) is some(back)
      and "{back}" == "{stored}"
  }
}

test "extreme values survive being saved" {
  stored = scenes.store(Exotic { ceiling: -F64.infinity(), buses: u64.max_value(), attack: 51us })
  expect json.decode<StoredStrip>(json.encode(stored)) == stored
}
