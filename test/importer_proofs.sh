#!/bin/sh
# An importer proves the package's claims again for its own strip, and a new claim here can put that
# out of reach. This proves three claims about a strip that's as wide as README.md says has worked.
set -eu

package=$PWD
project=$(mktemp -d)
trap 'rm -rf "$project"' EXIT
cd "$project"
cp "$package/package.stet" .
stet add "$package" desk/scenes >log 2>&1 || { cat log; exit 1; }
mkdir src

cat >src/main.stet <<END
import desk/scenes { Refusal, Safes, Scope, StoredStrip }

type Gain = Int where -15 <= it <= 15
data Band { gain: Gain = 0, on: Bool = true }

data Strip {
  bands: [Band; 31] = [Band {}; 31],
  gate: Band? = none,
$(seq 0 30 | sed 's/.*/  send_&: Gain = 0,/')
}

fn recall_some(edit live: Strip, stored: StoredStrip) {
  claim live.send_1 == old live.send_1

  _ = scenes.recall(edit live, stored, Scope.of(["bands", "send_0"])) catch _ { return }
}

fn recall_all(edit live: Strip, saved: Strip) fails Refusal {
  claim succeeds and identical(live, saved)

  _ = scenes.recall(edit live, scenes.store(saved), Scope.full())
}

fn recall_safely(edit live: Strip, stored: StoredStrip, safes: Safes<Strip>) {
  claim not safes.covers(3, "send_1") or live.send_1 == old live.send_1

  _ = scenes.recall_with_safes(edit live, stored, Scope.full(), safes, 3) catch _ { return }
}

fn main() {
  var live = Strip {}
  recall_some(edit live, scenes.store(Strip {}))
  recall_all(edit live, Strip {})

  var safes = Safes<Strip>()
  safes.set(:every_channel("send_1"))
  recall_safely(edit live, scenes.store(Strip {}), safes)
}
END

stet prove --thorough
