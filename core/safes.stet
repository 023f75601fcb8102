// What no recall may change, on which channels.
import bytes { Bytes }
import json { Json }
import ./path
import ./pattern
import ./scope { UnknownPath }
import ./strip { Recallable }

// Each path is a field's, a parent's or a pattern, as in a scope.
pub type Safe =
  | every_channel(path: Text)
  | one_channel(channel: Int, path: Text)
  | whole_channel(channel: Int)

Safe is Json
Safe is Bytes

Safe is Shown {
  fn text(self) -> Text {
    match self {
      :every_channel(chosen) => "{chosen} on every channel"
      :one_channel(channel, chosen) => "{chosen} on channel {channel}"
      :whole_channel(channel) => "the whole of channel {channel}"
    }
  }
}

// It's none if the safe is on every channel.
pub fn Safe.channel(self) -> Int? {
  match self {
    :every_channel(_) => none
    :one_channel(channel, _) | :whole_channel(channel) => channel
  }
}

// It's none if the safe is a whole channel.
pub fn Safe.path(self) -> Str? {
  match self {
    :every_channel(chosen) | :one_channel(_, chosen) => chosen
    :whole_channel(_) => none
  }
}

fn Safe.is_on(self, channel: Int) -> Bool { (@channel() else channel) == channel }

pub data NegativeChannel { channel: Int }

NegativeChannel is Shown {
  fn text(self) -> Text { "channels count from 0, so there's no channel {@channel}" }
}

fn check_channel(channel: Int?) fails NegativeChannel {
  if channel is some(number) and number < 0 { fail NegativeChannel { channel: number } }
}

// The safes of a console whose strips have type S.
pub type Safes<S: Recallable> {
  // Each safe as it was written, with the paths that it stands for. A whole channel's is the
  // strip's own, which is empty.
  listings: Map<Safe, List<Text>>,
}

pub fn Safes.new() -> Safes<S> { Safes { listings: Map() } }

// Setting a safe twice is the same as once. Its channel needn't be one that the console has.
pub fn Safes.set(edit self, safe: Safe) fails NegativeChannel | UnknownPath {
  check_channel(safe.channel())
  if safe.path() is some(chosen) and not pattern.is_known<S>(chosen) {
    fail UnknownPath { path: chosen }
  }

  @listings[safe] = pattern.listing<S>(safe.path() else "")
}

// Takes away the safe that was set in these same terms, and returns whether there was one. Another
// safe may still cover its fields.
pub fn Safes.clear(edit self, safe: Safe) -> Bool fails NegativeChannel {
  check_channel(safe.channel())
  was_set = @listings.has(safe)
  @listings.retain((other, _) => other != safe)
  was_set
}

// The safes as they were written, in the order that they were set.
pub fn Safes.list(self) -> List<Safe> { @listings.keys() }

pub fn Safes.is_safe(self, channel: Int, field: Str) -> Bool fails NegativeChannel {
  path.is_inside_any(field, paths_on(self, channel))
}

// The paths that are safe on a channel, with all that's below them.
pub fn paths_on<S: Recallable>(safes: Safes<S>, channel: Int) -> Set<Text> fails NegativeChannel {
  check_channel(channel)
  var found = Set<Text>()
  for safe, listing in safes.listings {
    if safe.is_on(channel) { found.extend(listing) }
  }

  found
}

// Safes as they were written. Another build may have stored them, so they're checked when they're
// loaded.
pub data StoredSafes { safes: List<Safe> }

StoredSafes is Json
StoredSafes is Bytes

// Every saved safe whose path or pattern this build doesn't know, or whose channel is negative.
pub data UnknownSafes { safes: List<Safe> }

UnknownSafes is Shown {
  fn text(self) -> Text {
    "these safes name a field or a channel that doesn't exist: {@safes.map(safe => "{safe}").join(", ")}"
  }
}

pub fn Safes.store(self) -> StoredSafes { StoredSafes { safes: @list() } }

pub fn Safes.load(stored: StoredSafes) -> Safes<S> fails UnknownSafes {
  loaded = Safes<S>.load_rest(stored)
  unknown = stored.safes.filter(safe => not loaded.listings.has(safe))
  if not unknown.is_empty() { fail UnknownSafes { safes: unknown } }
  loaded
}

// Leaves out the safes that `load` would fail with, and doesn't say so.
pub fn Safes.load_rest(stored: StoredSafes) -> Safes<S> {
  var loaded = Safes<S>()
  for safe in stored.safes {
    loaded.set(safe) catch _ { continue }
  }

  loaded
}
