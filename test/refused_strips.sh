#!/bin/sh
# Adds the package to a new project, and checks which strips it refuses when that's built.
set -eu

package=$PWD
project=$(mktemp -d)
trap 'rm -rf "$project"' EXIT
cd "$project"
cp "$package/package.stet" .
stet add "$package" desk/scenes >log 2>&1 || { cat log; exit 1; }
mkdir src

# Checks a program that recalls the Strip in these declarations.
check() {
  cat >src/main.stet <<END
import desk/scenes { Scope }

$1

fn main() {
  var live = Strip {}
  _ = scenes.recall(edit live, scenes.store(Strip {}), Scope.full())
}
END
  stet check src/main.stet >log 2>&1
}

accepted() {
  check "$1" || { printf 'This should build:\n%s\n' "$1"; cat log; exit 1; }
}

refused() {
  if check "$2" || ! grep -qF "$1" log; then
    printf 'This should be refused with "%s":\n%s\n' "$1" "$2"
    cat log
    exit 1
  fi
}

accepted 'pub type Strip { fader: Int = 0, meter: Int = 0 }
pub Strip is scenes.Recallable { may read, build }'

refused "Strip can't skip meter, since each recall would reset it." \
  'pub type Strip { fader: Int = 0, meter: Int = 0 }
pub Strip is scenes.Recallable {
  may read, build
  skip meter
}'

# A skipped field is refused wherever its record is held.
gate='pub type Gate { hold: Int = 0, meter: Int = 0 }
pub Gate is scenes.Recallable {
  may read, build
  skip meter
}'

for field in 'Gate = Gate {}' '[Gate; 2] = [Gate {}; 2]' 'Gate? = none' 'List<Gate> = []'; do
  refused "Gate can't skip meter" "$gate
data Strip { gate: $field }"
done

accepted 'data Strip { sends: [Bool; 1] = [false] }'
refused "A strip can't hold an empty array." 'data Strip { sends: [Bool; 0] = [] }'
refused "A strip can't hold an empty array." 'data Strip { sends: List<(Int, [Bool; 0])> = [] }'

refused 'A strip can hold numbers,' 'data Strip { sends: Map<Int, Int> = Map() }'
refused 'A strip can hold numbers,' 'data Strip { groups: Set<Int> = Set() }'

# Nothing would be stored for its items, so a damaged count couldn't be told from a true one.
no_fields="A strip can't hold a List whose items have no fields."
refused "$no_fields" 'data Blank {}
data Strip { marks: List<Blank> = [] }'

for item in '[Bool; 0]' '[Blank; 2]' '(Blank, Blank)' 'Box<Blank>' 'Holder' 'List<Holder>'; do
  refused "$no_fields" "data Blank {}
data Holder { blank: Blank }
data Strip { marks: List<$item>? = none }"
done

accepted 'data Blank {}
data Node { blank: Blank, below: List<Node> }
data Strip { blank: Blank = Blank {}, marks: List<Blank?> = [], nodes: List<Node> = [] }'
