// What no recall may change, on which channels.
import bytes { Bytes }
import json { Json }
import ./path
import ./pattern
import ./scope { UnknownPath }
import ./strip { Recallable }

// Each path is a field's, a parent's or a pattern, as in a scope.
pub type Safe =
  | every_channel(path: Text)
  | one_channel(channel: Int, path: Text)
  | whole_channel(channel: Int)

Safe is Json
Safe is Bytes

Safe is Shown {
  fn text(self) -> Text {
    match self {
      :every_channel(chosen) => "{chosen} on every channel"
      :one_channel(channel, chosen) => "{chosen} on channel {channel}"
      :whole_channel(channel) => "the whole of channel {channel}"
    }
  }
}

// It's none if the safe is on every channel.
pub fn Safe.channel(self) -> Int? {
  match self {
    :every_channel(_) => none
    :one_channel(channel, _) | :whole_channel(channel) => channel
  }
}

// It's none if the safe is a whole channel.
pub fn Safe.path(self) -> Str? {
  match self {
    :every_channel(chosen) | :one_channel(_, chosen) => chosen
    :whole_channel(_) => none
  }
}

internal fn Safe.is_on(self, channel: Int) -> Bool { (@channel() else channel) == channel }

internal fn Safe.with_path(self, chosen: Str) -> Safe {
  if @channel() is some(channel) { :one_channel(channel, chosen) } else { :every_channel(chosen) }
}

// What one safe means.
pub spec fn protects<S: Recallable>(safe: Safe, channel: Int, field: Str) -> Bool {
  match safe {
    :every_channel(chosen) => pattern.reaches<S>(chosen, field)
    :one_channel(only, chosen) => only == channel and pattern.reaches<S>(chosen, field)
    :whole_channel(only) => only == channel
  }
}

pub spec fn is_valid<S: Recallable>(safe: Safe) -> Bool {
  match safe {
    :every_channel(chosen) => pattern.names_something<S>(chosen)
    :one_channel(channel, chosen) => channel >= 0 and pattern.names_something<S>(chosen)
    :whole_channel(channel) => channel >= 0
  }
}

pub data NegativeChannel { channel: Int }

NegativeChannel is Shown {
  fn text(self) -> Text { "channels count from 0, so there's no channel {@channel}" }
}

pub fn check_channel(channel: Int?) fails NegativeChannel {
  if channel is some(number) and number < 0 { fail NegativeChannel { channel: number } }
}

// The safes of a console whose strips have type S.
pub type Safes<S: Recallable> {
  // Each safe as it was written, with the paths that it stands for. A whole channel's is the
  // root, which is empty.
  listings: Map<Safe, List<Text>>,
}
  claim every safe, listing in @listings { is_valid<S>(safe) and is_listing<S>(safe, listing) }

spec fn is_listing<S: Recallable>(safe: Safe, listing: [Text]) -> Bool {
  opaque
  every channel: Int {
    every field: Text {
      protects<S>(safe, channel, field)
        == (safe.is_on(channel) and any at in listing { path.within_or_root(field, at) })
    }
  }
}

// Whether a safe is set in these same terms.
pub spec fn Safes.has(self, safe: Safe) -> Bool { @listings.has(safe) }

// What `is_safe` answers, for claims.
pub spec fn Safes.covers(self, channel: Int, field: Str) -> Bool {
  opaque
  any safe, _ in @listings { protects<S>(safe, channel, field) }
}

pub fn Safes.new() -> Safes<S> {
  claim every safe: Safe { not result.has(safe) }

  Safes { listings: Map() }
}

// Setting a safe twice is the same as once. Its channel needn't be one that the console has.
pub fn Safes.set(edit self, safe: Safe) fails NegativeChannel | UnknownPath {
  claim succeeds == is_valid<S>(safe)
  claim every other: Safe {
    @has(other) == ((old self).has(other) or succeeds and other == safe)
  }

  check_channel(safe.channel())
  if safe.path() is some(chosen) and not pattern.is_known<S>(chosen) {
    fail UnknownPath { path: chosen }
  }

  @listings[safe] = listing_of<S>(safe)
}

fn listing_of<S: Recallable>(safe: Safe) -> List<Text> {
  claim if is_valid<S>(safe) { is_listing<S>(safe, result) }

  chosen = safe.path() else return [""]
  listing = pattern.listing<S>(chosen)
  prove if is_valid<S>(safe) { not listing.has("") }
  prove every field: Text {
    pattern.reaches<S>(chosen, field) == any at in listing { path.within(field, at) }
  }

  listing
}

// Takes away the safe that was set in these same terms, and returns whether there was one. Another
// safe may still cover its fields.
pub fn Safes.clear(edit self, safe: Safe) -> Bool fails NegativeChannel {
  claim fails == (safe.channel() is some(channel) and channel < 0)
  claim if succeeds { result == (old self).has(safe) }
  claim every other: Safe { @has(other) == ((old self).has(other) and other != safe) }

  check_channel(safe.channel())
  was_set = @listings.has(safe)
  @listings.retain((other, _) => other != safe)
  was_set
}

// The safes as they were written, in the order that they were set.
pub fn Safes.list(self) -> List<Safe> {
  claim every safe: Safe { result.has(safe) == @has(safe) }

  @listings.keys()
}

pub fn Safes.is_safe(self, channel: Int, field: Str) -> Bool fails NegativeChannel {
  claim fails == (channel < 0)
  claim if succeeds { result == @covers(channel, field) }

  check_channel(channel)
  path.is_within_any_or_root(field, paths_on(self, channel))
}

// The paths that are safe on a channel, with all that's below them.
pub fn paths_on<S: Recallable>(safes: Safes<S>, channel: Int) -> Set<Text> {
  claim every field: Text {
    path.within_any_or_root(field, result) == safes.covers(channel, field)
  }

  var found = Set<Text>()
  for safe, listing in safes.listings {
    // Our own proofs pass without these steps, but an importer's need them.
    invariant every field: Text {
      path.within_any_or_root(field, found) == any done, _ in safes.listings {
        not _rest.has(done) and protects<S>(done, channel, field)
      }
    }

    prove every field: Text {
      protects<S>(safe, channel, field)
        == (safe.is_on(channel) and any at in listing { path.within_or_root(field, at) })
    }

    if safe.is_on(channel) { found.extend(listing) }
  }

  found
}

// Safes as they were written. Another build may have stored them, so they're checked when they're
// loaded.
pub data StoredSafes { safes: List<Safe> }

StoredSafes is Json
StoredSafes is Bytes

// Every saved safe whose path or pattern this build doesn't know, or whose channel is negative.
pub data UnknownSafes { safes: List<Safe> }

UnknownSafes is Shown {
  fn text(self) -> Text {
    "these safes name a field or a channel that doesn't exist: {@safes.map(safe => "{safe}").join(", ")}"
  }
}

pub fn Safes.store(self) -> StoredSafes { StoredSafes { safes: @list() } }

pub fn Safes.load(stored: StoredSafes) -> Safes<S> fails UnknownSafes {
  claim succeeds == every safe in stored.safes { is_valid<S>(safe) }
  claim if succeeds {
    every safe: Safe { result.has(safe) == stored.safes.has(safe) }
  }

  claim if fails unknown {
    every safe: Safe {
      unknown.safes.has(safe) == (stored.safes.has(safe) and not is_valid<S>(safe))
    }
  }

  loaded = Safes<S>.load_rest(stored)
  left_out = stored.safes.filter(safe => not loaded.listings.has(safe))
  if not left_out.is_empty() { fail UnknownSafes { safes: left_out } }
  loaded
}

// Leaves out the safes that `load` would fail with, and doesn't say so.
pub fn Safes.load_rest(stored: StoredSafes) -> Safes<S> {
  claim every safe: Safe {
    result.has(safe) == (stored.safes.has(safe) and is_valid<S>(safe))
  }

  var loaded = Safes<S>()
  for safe in stored.safes {
    loaded.set(safe) catch _ { continue }
  }

  loaded
}
