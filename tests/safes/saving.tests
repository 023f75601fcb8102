// Saving safes, and loading them in this build or a later one.
import bytes
import json
import scenes { Safe, Safes, StoredSafes, UnknownSafes }
import /tests/helpers/show { LaterStrip, Strip, safes_of }

// Takes safes through both of the forms that they can be saved in.
fn through_files(list: [Safe]) -> StoredSafes {
  stored = safes_of(list).store()
  from_json = json.decode<StoredSafes>(json.encode(stored))
  expect bytes.try_decode<StoredSafes>(bytes.encode(stored)) == from_json
  from_json
}

const usual: List<Safe> = [
  :every_channel("preamp"),
  :one_channel(0, "eq.on"),
  :one_channel(1, "sends.*.level"),
]

test "this build loads the safes that it saved" {
  list = each(usual, List<Safe>(), [:whole_channel(7), :whole_channel(Int.max_value())])
  expect Safes<Strip>.load(through_files(list)).list() == list
}

// Show files outlive builds, so this form mustn't change.
test "the JSON of safes keeps its form" {
  expect json.encode(
    safes_of([:every_channel("eq"), :one_channel(1, "*.on"), :whole_channel(2)]).store()
  ) == `{"safes":[{"every_channel":"eq"},{"one_channel":[1,"*.on"]},{"whole_channel":2}]}`
}

test "a load lists every safe that this build doesn't know, with its channel" {
  expect Safes<LaterStrip>.load(through_files(usual)) fails failure
    and failure == UnknownSafes { safes: [:every_channel("preamp"), :one_channel(0, "eq.on")] }
    and "{failure}".ends_with(": preamp on every channel, eq.on on channel 0")
}

test "the rest of the saved safes can be loaded, without those that this build doesn't know" {
  rest = Safes<LaterStrip>.load_rest(through_files(usual))
  expect rest.list() == [:one_channel(1, "sends.*.level")]
  expect rest.is_safe(1, "sends.3.level") and not rest.is_safe(0, "sends.3.level")
}

test "a saved parent or whole channel covers the fields that a later build adds" {
  safes = Safes<LaterStrip>.load(through_files([:one_channel(0, "sends"), :whole_channel(1)]))
  expect safes.is_safe(0, "sends.3.on") and safes.is_safe(1, "gain")
}

test "a saved negative channel fails the load, and is listed with any unknown paths" {
  wrong = each(Safe.one_channel(-1, "eq"), Safe.whole_channel(-1))
  expect Safes<Strip>.load(StoredSafes { safes: [wrong] }) fails UnknownSafes { safes }
    and safes == [wrong]

  stored = StoredSafes { safes: [wrong, :every_channel("eq"), :every_channel("")] }
  expect Safes<Strip>.load(stored) fails UnknownSafes { safes }
    and safes == [wrong, :every_channel("")]

  expect Safes<Strip>.load_rest(stored).list() == [:every_channel("eq")]
}

test "a safe that was saved twice is loaded once" {
  expect Safes<Strip>.load(StoredSafes { safes: usual + usual }).list() == usual
}

test "another kind of file isn't taken for a show with no safes" {
  expect json.try_decode<StoredSafes>(each("\{}", `{"strips":[]}`, `{"paths":[]}`)) is none
  expect bytes.try_decode<StoredSafes>(bytes.encode(scenes.Scene { strips: [] })) is none
}
