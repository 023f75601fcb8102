// Times a full recall of 128 channels of 290 fields, with ten safes on each and with none. It fails
// if the safes make it take more than three times as long.
import scenes { Safes, Scope }

type Level = Int where -90 <= it <= 10
data Send { level: Level = 0, pan: i8 = 0, on: Bool = false, pre: Bool = false }
data Band { gain: i8 = 0, hertz: u16 = 1000, width: F64 = 1.0, on: Bool = false }

data Strip {
  preamp: u8 = 0,
  eq: [Band; 8] = [Band {}; 8],
  sends: [Send; 64] = [Send {}; 64],
  fader: Level = 0,
}

const channel_count = 128

// Every field differs from its default, so whatever is safe is held back too.
fn saved() -> Strip {
  Strip {
    preamp: 1,
    eq: [Band { gain: 1, hertz: 1, width: 2.0, on: true }; 8],
    sends: [Send { level: 1, pan: 1, on: true, pre: true }; 64],
    fader: 1,
  }
}

fn on_each_channel(paths: [Str]) -> Safes<Strip> {
  var safes = Safes<Strip>()
  for channel in 0..channel_count {
    for path in paths { safes.set(:one_channel(channel, path)) }
  }

  safes
}

fn time(recall: fn(edit List<Strip>)) -> Duration {
  var console = List.filled(channel_count, Strip {})
  start = Clock.monotonic()
  recall(edit console)
  Clock.monotonic() - start
}

fn is_quick_enough(paths: [Str; 10]) -> Bool {
  scene = scenes.store_scene(List.filled(channel_count, saved()))
  channels = List.filled_by(channel_count, channel => channel)
  safes = on_each_channel(paths)

  // They take turns, and each one's best time counts, so that a busy machine doesn't decide it.
  var without = 1h, with_safes = 1h
  for _ in 0..60 {
    without = min(without, time(console => {
      _ = scenes.recall_scene(edit console, scene, channels, Scope.full()) catch e { panic("{e}") }
    }))

    with_safes = min(with_safes, time(console => {
      _ = scenes.recall_scene_with_safes(
        edit console,
        scene,
        channels,
        Scope.full(),
        safes,
      ) catch e {
        panic("{e}")
      }
    }))
  }

  Console.print("{without} with none, and {with_safes} with {paths.join(" ")}")
  with_safes <= without * 3
}

fn main() -> u8 {
  results = [
    is_quick_enough([
      "preamp", "fader", "eq.0.on", "eq.1.on", "eq.2.on", "eq.3.on", "sends.0.on", "sends.1.on",
      "sends.2.on", "sends.3.on",
    ]),
    is_quick_enough([
      "preamp", "eq", "sends.*.level", "sends.*.on", "sends.0", "sends.1", "sends.2", "sends.3",
      "*.*.gain", "*.7",
    ]),
    // Each of these stands for dozens of paths, and they overlap.
    is_quick_enough([
      "*.*.*", "sends.*.*", "*.*", "sends.*", "*.*.on", "*.*.level", "*.*.pan", "*.*.pre",
      "sends.*.on", "sends.*.level",
    ]),
  ]

  if results.all(is_quick => is_quick) { 0 } else { 1 }
}
