// Setting, clearing and listing safes, and which fields they cover.
import scenes { NegativeChannel, Safe, Safes, UnknownPath }
import /tests/helpers/calls { safe_fields }
import /tests/helpers/show { Strip, safes_of, unknown_paths }

test "a safe is on every channel, on one, or is the whole of one" {
  safes = safes_of([:every_channel("preamp"), :one_channel(1, "sends.*.level"), :whole_channel(2)])
  expect safe_fields(safes, 0) == ["preamp"] and safe_fields(safes, 500) == ["preamp"]
  expect safe_fields(safes, 1) == ["preamp", "sends.0.level", "sends.1.level", "sends.2.level"]
  expect safe_fields(safes, 2) == scenes.paths<Strip>()
  expect safes.list().map(safe => "{safe}")
    == ["preamp on every channel", "sends.*.level on channel 1", "the whole of channel 2"]
}

test "clearing takes away only the safe that was set in the same terms" {
  var safes = safes_of([:one_channel(0, "eq"), :one_channel(0, "eq.low"), :one_channel(0, "eq")])
  expect safes.list() == [:one_channel(0, "eq"), :one_channel(0, "eq.low")]

  for other in [
    Safe.one_channel(0, "eq.high"),
    :one_channel(0, "eq.*"),
    :one_channel(0, "pad"),
    :one_channel(1, "eq"),
    :every_channel("eq"),
    :whole_channel(0),
  ] {
    expect not safes.clear(other)
    expect safe_fields(safes, 0) == ["eq.on", "eq.low", "eq.high"]
  }

  expect safes.clear(:one_channel(0, "eq"))
  expect not safes.clear(:one_channel(0, "eq"))
  expect safe_fields(safes, 0) == ["eq.low"] and safe_fields(safes, 1).is_empty()
}

test "clearing a safe keeps the others in order" {
  var safes = safes_of([:whole_channel(3), :whole_channel(2), :whole_channel(1)])
  expect safes.clear(:whole_channel(3))
  expect safes.list() == [:whole_channel(2), :whole_channel(1)]
}

test "setting, clearing or asking about a safe on a negative channel is refused" {
  var safes = safes_of([:every_channel("eq")])
  wrong = each(Safe.one_channel(-1, "eq"), Safe.whole_channel(-1))
  expect safes.set(wrong) fails NegativeChannel { channel: -1 }
  expect safes.clear(wrong) fails NegativeChannel { channel: -1 }
  expect safes.is_safe(-1, "eq.on") fails NegativeChannel { channel: -1 }
  expect safes.list() == [:every_channel("eq")]
}

test "a safe's negative channel is named before its misspelled path" {
  var safes = Safes<Strip>()
  expect safes.set(:one_channel(-1, "gian")) fails NegativeChannel(failure)
    and "{failure}" == "channels count from 0, so there's no channel -1"
}

test "a safe on a channel that the console lacks is kept" {
  expect safes_of([:one_channel(7, "eq")]).list() == [:one_channel(7, "eq")]
}

test "a safe that fits nothing is refused" {
  var safes = Safes<Strip>()
  wrong = each(unknown_paths)
  expect safes.set(:every_channel(wrong)) fails UnknownPath { path } and path == wrong
  expect safes.set(:one_channel(0, wrong)) fails UnknownPath { path } and path == wrong
  expect safes.list().is_empty()
}

data Sends { sends: [Int; 12], sends_linked: Bool }

test "a safe doesn't cover a field that only starts with its name" {
  var safes = Safes<Sends>()
  safes.set(:one_channel(0, "sends.1"))
  safes.set(:one_channel(1, "sends"))
  expect not safes.is_safe(0, "sends.10") and not safes.is_safe(1, "sends_linked")
}
