#!/bin/sh
# An importer proves the package's claims again for its own strip, and a new claim here can put that
# out of reach. This proves five claims about a strip that's as wide as README.md says has worked.
set -eu

package=$PWD
project=$(mktemp -d)
trap 'rm -rf "$project"' EXIT
cd "$project"
cp "$package/package.stet" .
stet add "$package" desk/scenes >log 2>&1 || { cat log; exit 1; }
mkdir src

cat >src/main.stet <<END
import desk/scenes { Refusal, Safes, Scene, Scope, StoredStrip }

type Gain = Int where -15 <= it <= 15
data Band { gain: Gain = 0, on: Bool = true }

data Strip {
  bands: [Band; 31] = [Band {}; 31],
  gate: Band? = none,
$(seq 0 30 | sed 's/.*/  send_&: Gain = 0,/')
}

fn recall_some(edit live: Strip, stored: StoredStrip) {
  claim live.send_1 == old live.send_1

  _ = scenes.recall(edit live, stored, Scope.of(["bands", "send_0"])) catch _ { return }
}

fn recall_all(edit live: Strip, saved: Strip) fails Refusal {
  claim succeeds and identical(live, saved)

  _ = scenes.recall(edit live, scenes.store(saved), Scope.full())
}

fn recall_safely(edit live: Strip, stored: StoredStrip, safes: Safes<Strip>) {
  claim not safes.covers(3, "send_1") or live.send_1 == old live.send_1

  _ = scenes.recall_with_safes(edit live, stored, Scope.full(), safes, 3) catch _ { return }
}

fn cue(edit console: [Strip], scene: Scene) {
  claim every channel, after in console { after.send_1 == (old console)[channel].send_1 }

  _ = scenes.recall_scene(edit console, scene, [0, 1], Scope.of(["bands"])) catch _ { return }
}

fn cue_safely(edit console: [Strip], scene: Scene, safes: Safes<Strip>) {
  claim every channel, after in console {
    not safes.covers(channel, "send_1") or after.send_1 == (old console)[channel].send_1
  }

  _ = scenes.recall_scene_with_safes(edit console, scene, [0, 1], Scope.full(), safes) catch _ {
    return
  }
}

fn main() {
  var live = Strip {}
  recall_some(edit live, scenes.store(Strip {}))
  recall_all(edit live, Strip {})

  var safes = Safes<Strip>()
  safes.set(:every_channel("send_1"))
  recall_safely(edit live, scenes.store(Strip {}), safes)

  var console = [Strip {}; 2]
  cue(edit console, scenes.store_scene([live]))
  cue_safely(edit console, scenes.store_scene([live]), safes)
}
END

stet prove --thorough
