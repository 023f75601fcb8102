// Scoped scene recall for a mixing console's channel strips, whatever record type they have.
// This file has the public types and calls, and what they claim. The workings are in core/.

pub module

part core/recalls

must be proved

import bytes { Bytes }
import json { Json }
import ./core/changes { Changes }
import ./core/field
import ./core/path
import ./core/range
import ./core/refusal
import ./core/renames {
  are_followed, has_just_fields, is_renaming, keeps_fields, keeps_holders_apart, renamed_safes,
  renamed_values,
}
import ./core/safes { check_channel, paths_on }
import ./core/scope { keep_covered }
import ./core/strip
import ./core/value

// Any `data` record of numbers, Bools, Text, Durations, records, arrays, Lists and variants is one.
// A record with private fields opts in by `pub Strip is Recallable { may read, build }`.
pub trait Recallable = strip.Recallable

pub type Field = field.Field
pub type Kind = field.Kind
pub type Range = range.Range
pub type Bound = range.Bound
pub type Scope<S: Recallable> = scope.Scope<S>
pub type UnknownPath = scope.UnknownPath
pub type StoredScope = scope.StoredScope
pub type UnknownPaths = scope.UnknownPaths
pub type Safe = safes.Safe
pub type Safes<S: Recallable> = safes.Safes<S>
pub type NegativeChannel = safes.NegativeChannel
pub type StoredSafes = safes.StoredSafes
pub type UnknownSafes = safes.UnknownSafes
pub type Renames<S: Recallable> = renames.Renames<S>
pub type BadRename = renames.BadRename
pub type Value = value.Value
pub type Refusal = refusal.Refusal
pub type Reason = refusal.Reason

// One strip as a scene keeps it, with a value under each field's path. Another build may have
// stored it, so nothing in it is trusted until it's recalled.
pub data StoredStrip { values: Map<Text, Value> }

StoredStrip is Json
StoredStrip is Bytes

// A whole console's strips, by channel.
pub data Scene { strips: List<StoredStrip> }

Scene is Json
Scene is Bytes

// What became of one channel. Only `recalled` changes its strip.
pub type Outcome =
  | recalled(Recalled)
  | refused(Refusal)
  | not_chosen
  | not_stored  // The scene is from a console with fewer channels.

pub data UnknownChannel { channel: Int }

UnknownChannel is Shown {
  fn text(self) -> Text { "the console has no channel {@channel}" }
}

// Where a recalled scene and the live strip differed in their fields, within the scope. Both lists
// are empty if this build stored the scene.
pub data Recalled {
  // The strip's fields that the scene has no value for. They kept their live values, or took their
  // defaults if they're in something that the recall brought in, such as an inserted effect.
  not_in_scene: List<Text> = [],
  // The scene's values that the strip has no field for. They were left out. If an array has become
  // a List, its items count as other fields, so a path such as "sends.0" can be in both lists.
  not_in_strip: List<Text> = [],
}

// The same for a recall with safes, whose first two lists leave out whatever is safe. It's a type
// of its own since a new field in Recalled would break programs that take one apart or print it.
pub data RecalledWithSafes {
  not_in_scene: List<Text> = [],
  not_in_strip: List<Text> = [],
  // The fields that are in scope and safe, and that the scene would have changed or has a bad value
  // for, in the strip's order. A variant, an optional or a List is listed by its own path.
  held_back: List<Text> = [],
}

// An Outcome of a recall with safes.
pub type OutcomeWithSafes = recalled(RecalledWithSafes) | refused(Refusal) | not_chosen | not_stored

// Describes every field of a strip type, in the order that they're declared.
pub fn fields<S: Recallable>() -> List<Field> { S.fields("", Map()) }

// The path of every field of a strip type, such as "eq.bands.2.gain".
pub fn paths<S: Recallable>() -> List<Text> {
  claim every wanted: Text { result.has(wanted) == S.has_field("", wanted) }

  // None is listed twice, or is below another.
  claim every one, at in result {
    every other in 0..result.size { one == other or not path.within(at, result[other]) }
  }

  fields<S>().map(each => each.path)
}

// The paths that have fields below them, such as "eq" and "eq.bands.2", each before its children.
pub fn parent_paths<S: Recallable>() -> List<Text> {
  Set.of(paths<S>().flat_map(each => path.parents(each))).keys()
}

pub fn store<S: Recallable>(live: S) -> StoredStrip {
  claim every changes: Map<Text, Value> {
    if value.includes(changes, result.values) {
      every other: S { live.is_recall_of(some(other), "", changes) }
    }
  }

  var values = Map<Text, Value>()
  live.store("", edit values)
  StoredStrip { values }
}

pub fn store_scene<S: Recallable>(console: [S]) -> Scene {
  Scene { strips: console.map(live => store(live)) }
}

// Copies the stored fields that are in scope into the live strip. If any of them doesn't fit, the
// recall is refused, and the live strip doesn't change at all.
pub fn recall<S: Recallable>(edit live: S, stored: StoredStrip, scope: Scope<S>) -> Recalled
    fails Refusal {
  claim if fails { identical(live, old live) }
  claim if succeeds {
    live.is_recall_of(some(old live), "", stored.in_scope(scope).values)
  }

  claim if fails refused {
    refusal.quotes(refused.reason, stored.in_scope(scope).values.get(refused.path))
  }

  // It's refused only if the type has no value that would do.
  claim every wanted: S {
    if wanted.is_recall_of(some(old live), "", stored.in_scope(scope).values) {
      succeeds and identical(live, wanted)
    }
  }

  changes = Changes(stored.in_scope(scope).values)
  live = S.recalled(copy live, "", changes) catch refusal.Breach(breach) {
    fail breach.refusal(changes.values)
  }

  mismatches(changes.values, store(live).in_scope(scope).values)
}

// Recalls one strip as a given channel. What's safe on that channel is treated as out of scope.
pub fn recall_with_safes<S: Recallable>(
  edit live: S,
  stored: StoredStrip,
  scope: Scope<S>,
  safes: Safes<S>,
  channel: Int,
) -> RecalledWithSafes fails Refusal | NegativeChannel {
  claim if fails { identical(live, old live) }
  claim (fails NegativeChannel(_)) == (channel < 0)
  claim if succeeds {
    is_outcome_with_safes(:recalled(result), old live, live, stored, scope, safes, channel)
  }

  claim if fails Refusal(refused) {
    is_outcome_with_safes(:refused(refused), old live, live, stored, scope, safes, channel)
  }

  check_channel(channel)
  safe_paths = paths_on(safes, channel)
  held_back = live.changed_fields("", stored.inside(safe_paths).in_scope(scope).values)
  report = recall(edit live, stored.outside(safe_paths), scope)

  RecalledWithSafes {
    not_in_scene: report.not_in_scene.filter(at => not path.is_within_any_or_root(at, safe_paths)),
    not_in_strip: report.not_in_strip,
    held_back,
  }
}

// Recalls the chosen channels, which count from 0, and returns an outcome for each of the console's
// channels. A strip that's refused doesn't stop the others.
pub fn recall_scene<S: Recallable>(
  edit console: [S],
  scene: Scene,
  channels: [Int],
  scope: Scope<S>,
) -> List<Outcome> fails UnknownChannel {
  claim fails == any channel in channels { not 0 <= channel < console.size }
  claim if fails { identical(console, old console) }
  claim if succeeds {
    result.size == console.size and every channel, outcome in result {
      (before, after) = ((old console)[channel], console[channel])
      if channels.has(channel) and scene.strips.get(channel) is some(stored) {
        is_outcome(outcome, before, after, stored, scope)
      } else {
        identical(after, before)
          and if channels.has(channel) { outcome is :not_stored } else { outcome is :not_chosen }
      }
    }
  }

  recall_channels<S, Outcome>(edit console, scene, channels, (live, stored, _) => {
    :recalled(recall(edit live, stored, scope))
  })
}

// The same, except that what's safe on each channel is treated as out of scope there.
pub fn recall_scene_with_safes<S: Recallable>(
  edit console: [S],
  scene: Scene,
  channels: [Int],
  scope: Scope<S>,
  safes: Safes<S>,
) -> List<OutcomeWithSafes> fails UnknownChannel {
  claim fails == any channel in channels { not 0 <= channel < console.size }
  claim if fails { identical(console, old console) }
  claim if succeeds {
    result.size == console.size and every channel, outcome in result {
      (before, after) = ((old console)[channel], console[channel])
      if channels.has(channel) and scene.strips.get(channel) is some(stored) {
        is_outcome_with_safes(outcome, before, after, stored, scope, safes, channel)
      } else {
        identical(after, before)
          and if channels.has(channel) { outcome is :not_stored } else { outcome is :not_chosen }
      }
    }
  }

  recall_channels<S, OutcomeWithSafes>(edit console, scene, channels, (live, stored, channel) => {
    report = recall_with_safes(edit live, stored, scope, safes, channel) catch NegativeChannel(_) {
      never
    }

    :recalled(report)
  })
}

// Puts a stored strip through a table of renames. Only its paths change.
pub fn rename<S: Recallable>(stored: StoredStrip, renames: Renames<S>) -> StoredStrip {
  claim is_renaming(stored.values, result.values, renames)
  claim keeps_fields<S>(stored.values, result.values)
  claim keeps_holders_apart(stored.values, result.values)
  claim if has_just_fields<S>(stored.values) { identical(result, stored) }

  StoredStrip { values: renamed_values(stored.values, renames) }
}

pub fn rename_scene<S: Recallable>(scene: Scene, renames: Renames<S>) -> Scene {
  Scene { strips: scene.strips.map(stored => rename(stored, renames)) }
}

// Puts saved safes through a table of renames, before they're loaded. A field is then safe wherever
// one of them covers it, by its own path or by an old path that the table leads to it.
pub fn rename_safes<S: Recallable>(stored: StoredSafes, renames: Renames<S>) -> StoredSafes {
  claim are_followed(stored.safes, result.safes, renames)

  renamed_safes(stored, renames)
}

// What an outcome says about a strip, before and after a stored one was recalled into it.
spec fn is_outcome<S: Recallable>(
  outcome: Outcome,
  before: S,
  after: S,
  stored: StoredStrip,
  scope: Scope<S>,
) -> Bool {
  any changes: Map<Text, Value> {
    are_in_scope(changes, stored, scope) and match outcome {
      :recalled(_) => after.is_recall_of(some(before), "", changes)
      :refused(refused) => identical(after, before)
        and refusal.quotes(refused.reason, changes.get(refused.path))
        and every wanted: S { not wanted.is_recall_of(some(before), "", changes) }
      :not_chosen | :not_stored => false
    }
  }
}

// Whether these are just the stored values that are in scope. It mustn't call `in_scope`, since an
// importer's proofs couldn't tell that the call returns.
spec fn are_in_scope<S: Recallable>(
  changes: Map<Text, Value>,
  stored: StoredStrip,
  scope: Scope<S>,
) -> Bool {
  every at: Text {
    identical(changes.get(at), if scope.covers(at) { stored.values.get(at) } else { none })
  }
}

// A recall with safes ends as a plain one would, if the scene had no value for anything that's
// safe.
internal spec fn is_outcome_with_safes<S: Recallable>(
  outcome: OutcomeWithSafes,
  before: S,
  after: S,
  stored: StoredStrip,
  scope: Scope<S>,
  safes: Safes<S>,
  channel: Int,
) -> Bool {
  plain: Outcome = match outcome {
    :recalled(_) => :recalled(Recalled {})
    :refused(refused) => :refused(refused)
    :not_chosen | :not_stored => return false
  }

  any rest: StoredStrip {
    is_outcome(plain, before, after, rest, scope) and every at: Text {
      identical(
        rest.values.get(at),
        if safes.covers(channel, at) { none } else { stored.values.get(at) },
      )
    }
  }
}
