// Wherever a table really moves a value, the safes that covered it have to cover it there, and they
// mustn't cover any other field. There are few names, so that paths often overlap.
import scenes { BadRename, Renames, Safe, StoredStrip, UnknownSafes, Value }
import /tests/helpers/calls { load_renamed }
import /tests/helpers/models { picked }

data Pair { a: Int = 0, b: List<Int> = [] }
data Nest { a: Pair = Pair {}, c: Int = 0 }
data Strip { a: Pair = Pair {}, b: Nest = Nest {}, c: Int? = none }

const fields: List<Text> = scenes.paths<Strip>()
const named: List<Text> = fields + scenes.parent_paths<Strip>()
const old_paths: List<Text> = paths_of(["a", "b", "c"], 2)
const stored_paths: List<Text> = paths_of(["a", "b", "c"], 4)
const patterns: List<Text> = paths_of(["a", "b", "c", "*"], 3)

fn paths_of(words: [Text], depth: Int) -> List<Text> {
  var all = copy words, longest = copy words
  for _ in 1..depth {
    longest = longest.flat_map(parent => words.map(word => "{parent}.{word}"))
    all.extend(longest)
  }

  all
}

fn starts_like(at: Str, chosen: Str) -> Bool {
  (names, wanted) = (at.split('.').list(), chosen.split('.').list())
  wanted.size <= names.size and every index, name in wanted { name == "*" or name == names[index] }
}

fn covers(safe: Safe, channel: Int, at: Str) -> Bool {
  match safe {
    :every_channel(chosen) => starts_like(at, chosen)
    :one_channel(only, chosen) => only == channel and starts_like(at, chosen)
    :whole_channel(only) => only == channel
  }
}

// The paths that a value could be stored at to end up in each field.
fn sources(table: Renames<Strip>) -> Map<Text, List<Text>> {
  var found = Map.of(fields, field => (field, [field].list()))
  for at in stored_paths {
    alone = StoredStrip { values: Map.of_pairs([(at, Value.whole(1))]) }
    if edit found.get(scenes.rename(alone, table).values.keys()[0]) is some(list) { list.push(at) }
  }

  found
}

fn expect_followed(renames: [(Str, Str)], shows: [List<Safe>]) {
  from = sources(Renames<Strip>.of(renames) catch BadRename(_) { return })
  for saved in shows {
    unknown = saved.filter(
      safe => not [0, 1].any(
        channel => from.any((_, paths) => paths.any(at => covers(safe, channel, at)))
      )
    )

    safes = load_renamed<Strip>(saved, renames) catch UnknownSafes(failure) {
      expect failure.safes == unknown
      continue
    }

    expect unknown.is_empty()
    for channel in 0..=2 {
      expect fields.filter(field => safes.is_safe(channel, field)) == fields.filter(
        field => saved.any(safe => from[field].any(at => covers(safe, channel, at)))
      )
    }
  }
}

type Pick = Int where 0 <= it < 1000
type Channel = Int where -1 <= it <= 1
type Place = everywhere(Pick) | on(Channel, Pick) | whole(Channel)
type Few<T> = List<T> where it.size <= 4

test "any safes follow any table" (drawn: Few<(Pick, Pick)>, places: Few<Place>) {
  saved: List<Safe> = places.map(place => match place {
    :everywhere(pick) => :every_channel(picked(patterns, pick))
    :on(channel, pick) => :one_channel(channel, picked(patterns, pick))
    :whole(channel) => :whole_channel(channel)
  })

  expect_followed(drawn.map(((from, to)) => (picked(old_paths, from), picked(named, to))), [saved])
}

// Drawn safes seldom meet a rename, so this tries each one with each, and beside a longer one.
test "each safe follows each rename" {
  shows = patterns.map(chosen => [Safe.one_channel(1, chosen)].list())
  for from in old_paths {
    for to in named {
      expect_followed([(from, to)], shows)
      expect_followed([(from, to), ("{from}.b", "b.c")], shows)
    }
  }
}
