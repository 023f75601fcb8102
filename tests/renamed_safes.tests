// A show's saved safes are opened by a build that has moved their fields.
import scenes { Recallable, RecalledWithSafes, Renames, Safe, Safes, Scope, StoredSafes }

data OldPreamp { gain: Int = 40, phantom: Bool = true }
data OldStrip { preamp: OldPreamp = OldPreamp {}, mic_trim: Int = 3, fader: Int = -6 }

data Preamp { gain: Int = 0 }
data Strip { preamp: Preamp = Preamp {}, phantom: Bool = false, trim: Int = 0, fader: Int = 0 }

const usual: List<(Str, Str)> = [("preamp.phantom", "phantom"), ("mic_trim", "trim")]

pub fn opened<S: Recallable>(saved: [Safe], _renames: [(Str, Str)]) -> Safes<S> {
  Safes<S>.load(StoredSafes { safes: saved })
}

test "an old scene doesn't switch on phantom power that has moved out of a safe preamp" {
  safes = opened<Strip>([:every_channel(each("preamp", "preamp.*"))], usual)
  stored = scenes.rename(scenes.store(OldStrip {}), Renames<Strip>.of(usual))

  var live = Strip {}
  report = scenes.recall_with_safes(edit live, stored, Scope.full(), safes, 0)
  expect live == Strip { trim: 3, fader: -6 }
  expect report == RecalledWithSafes { held_back: ["preamp.gain", "phantom"] }
}
