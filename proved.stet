// A generic function's claims are proved for the types that it's given. This file gives the package
// a strip with every shape of field, and states the rules again in terms of that strip's own
// fields.
import ./core/path
import ./core/pattern
import ./core/renames {
  has_just_fields, is_renaming, keeps_fields, keeps_holders_apart, protects_through,
}
import ./core/safes { protects }
import ./core/strip
import ./scenes {
  OutcomeWithSafes, Recallable, Refusal, Renames, Safe, Safes, Scene, Scope, StoredStrip,
  UnknownPath, Value,
}

must be proved

pub type Gain = Int where -15 <= it <= 15
pub type Level = F64 where -90.0 <= it <= 10.0
pub type Decibels = Decimal(1)
pub type Trim = Decibels where -18 <= it <= 18
pub type Attack = Duration where 50us <= it <= 200ms
pub type Shape = bell | shelf

pub data Preamp { gain: u8, phantom: Bool, trim: Trim } where gain <= 60
pub data Band { gain: Gain, width: F32, shape: Shape }
pub data Equaliser { bands: [Band; 4] }
pub data Gate { threshold: Gain, attack: Attack = 1ms }
pub type Insert = off | delay(time: u16, mix: u8)

pub data Strip {
  name: Text,
  preamp: Preamp,
  eq: Equaliser,
  gate: Gate?,
  insert: Insert,
  pan: (i8, i8),
  groups: List<u8>,
  fader: Level,
}

pub fn the_paths_are_the_fields() -> List<Text> {
  claim every at: Text { result.has(at) == is_field(at) }
  claim every one, at in result {
    every other in 0..result.size { one == other or at != result[other] }
  }

  scenes.paths<Strip>()
}

spec fn is_field(at: Str) -> Bool {
  at is "name" | "preamp.gain" | "preamp.phantom" | "preamp.trim" | "gate" | "insert" | "pan.0"
      | "pan.1" | "groups" | "fader"
    or any band in 0..4 { is_band_field(at, path.item_of("eq.bands", band)) }
}

spec fn is_band_field(at: Str, band: Str) -> Bool {
  at == path.child_of(band, "gain")
    or at == path.child_of(band, "width")
    or at == path.child_of(band, "shape")
}

// These aren't claims of `store`, since they'd make an importer's proofs much slower.
pub fn the_listed_paths_are_stored(saved: Strip) -> StoredStrip {
  claim strip.adds_every_field<Strip>(Map(), result.values, "")
  claim strip.adds_only_fields<Strip>(Map(), result.values, "")

  scenes.store(saved)
}

pub fn the_rest_is_left_alone(edit live: Strip, stored: StoredStrip, scope: Scope<Strip>) {
  claim scope.covers("preamp.gain") or live.preamp.gain == old live.preamp.gain
  claim scope.covers("preamp.trim") or live.preamp.trim == old live.preamp.trim
  claim scope.covers("gate") or live.gate == old live.gate
  claim scope.covers("insert") or live.insert == old live.insert
  claim scope.covers("groups") or live.groups == old live.groups
  claim scope.covers("fader") or identical(live.fader, old live.fader)
  claim every band in 0..4 {
    scope.covers(path.item_of("eq.bands", band) + ".gain")
      or live.eq.bands[band].gain == (old live).eq.bands[band].gain
  }

  _ = scenes.recall(edit live, stored, scope) catch _ { return }
}

pub fn new_settings_are_left_alone(edit live: Strip, stored: StoredStrip, scope: Scope<Strip>) {
  claim stored.values.has("preamp.phantom") or live.preamp.phantom == old live.preamp.phantom
  claim stored.values.has("gate") or live.gate == old live.gate

  _ = scenes.recall(edit live, stored, scope) catch _ { return }
}

pub fn nothing_is_clamped(edit live: Strip, stored: StoredStrip, scope: Scope<Strip>)
    fails Refusal {
  claim if scope.covers("preamp.gain") and stored.values.get("preamp.gain") is some(:whole(gain)) {
    if 0 <= gain <= 60 {
      fails or live.preamp.gain == gain
    } else {
      fails and identical(live, old live)
    }
  }

  claim if scope.covers("fader") and stored.values.get("fader") is some(:real(level)) {
    if -90.0 <= level <= 10.0 {
      fails or identical(live.fader, level)
    } else {
      fails and identical(live, old live)
    }
  }

  _ = scenes.recall(edit live, stored, scope)
}

// An engineer isn't sent to a field that they left out, or shown a value that the scene doesn't
// have.
pub fn a_refusal_names_what_was_stored(edit live: Strip, stored: StoredStrip, scope: Scope<Strip>)
    fails Refusal {
  claim if fails Refusal { path: at, reason: :out_of_range(quoted), .. } {
    scope.covers(at) and identical(stored.values.get(at), some(quoted))
  }

  _ = scenes.recall(edit live, stored, scope)
}

pub fn the_full_scope_restores(edit live: Strip, saved: Strip) fails Refusal {
  claim succeeds and identical(live, saved)

  _ = scenes.recall(edit live, scenes.store(saved), Scope.full())
}

// The equaliser and fader on channels one to eight.
pub fn a_show_keeps_its_preamps(edit console: [Strip], scene: Scene) {
  claim every channel, after in console { after.preamp == (old console)[channel].preamp }
  claim every channel in 8..console.size { identical(console[channel], (old console)[channel]) }

  _ = scenes.recall_scene(edit console, scene, [0, 1, 2, 3, 4, 5, 6, 7], Scope.of([
    "eq", "fader",
  ])) catch _ {
    return
  }
}

// Whatever else is in scope, a path brings back its own field.
pub fn each_path_recalls_its_own_field(edit live: Strip, saved: Strip, scope: Scope<Strip>)
    fails Refusal {
  claim fails or not scope.covers("name") or live.name == saved.name
  claim fails or not scope.covers("preamp.gain") or live.preamp.gain == saved.preamp.gain
  claim fails or not scope.covers("preamp.phantom") or live.preamp.phantom == saved.preamp.phantom
  claim fails or not scope.covers("preamp.trim") or live.preamp.trim == saved.preamp.trim
  claim fails or not scope.covers("pan.0") or live.pan.0 == saved.pan.0
  claim fails or not scope.covers("pan.1") or live.pan.1 == saved.pan.1
  claim fails or not scope.covers("fader") or identical(live.fader, saved.fader)

  _ = scenes.recall(edit live, scenes.store(saved), scope)
}

// A scope that covers a parent covers each field that's derived below it, wherever the parent is.
pub proof fn a_parent_covers_its_fields(scope: Scope<Strip>, parent: Str) {
  require not parent.is_empty(), scope.covers(parent)

  claim covers_fields<Preamp>(scope, parent)
  claim covers_fields<Equaliser>(scope, parent)
  claim covers_fields<[Band; 4]>(scope, parent)
  claim covers_fields<Band>(scope, parent)
  claim covers_fields<(i8, i8)>(scope, parent)
}

fn covers_fields<T: Recallable>(scope: Scope<Strip>, parent: Str) -> Bool {
  T.fields(parent, Map()).all(each => scope.covers(each.path))
}

// The paths that are listed leave nothing out, so a scope of them all is as good as the full one.
pub fn the_listed_paths_restore(edit live: Strip, saved: Strip) fails Refusal | UnknownPath {
  claim succeeds and identical(live, saved)

  stored = scenes.store(saved)
  prove strip.adds_only_fields<Strip>(Map(), stored.values, "")
  _ = scenes.recall(edit live, stored, listed_scope<Strip>())
}

fn listed_scope<S: Recallable>() -> Scope<S> fails UnknownPath {
  claim succeeds and every values: Map<Text, Value> {
    if strip.adds_only_fields<S>(Map(), values, "") {
      every at, _ in values { result.covers(at) }
    }
  }

  prove not S.has_field("", "")
  Scope.of(scenes.paths<S>())
}

// No channel is stored in another's place.
pub fn a_scene_holds_each_channel(console: [Strip]) -> Scene {
  claim result.strips.size == console.size
    and every channel, stored in result.strips { identical(stored, scenes.store(console[channel])) }

  scenes.store_scene(console)
}

// Whatever the scope and whatever the scene holds.
pub fn safe_fields_are_left_alone(
  edit live: Strip,
  stored: StoredStrip,
  scope: Scope<Strip>,
  safes: Safes<Strip>,
  channel: Int,
) {
  claim keeps_safe_fields(old live, live, safes, channel)
  claim keeps_safe_bands((old live).eq.bands, live.eq.bands, safes, channel)

  _ = scenes.recall_with_safes(edit live, stored, scope, safes, channel) catch _ { return }
}

pub fn each_channel_keeps_its_safe_fields(
  edit console: [Strip],
  scene: Scene,
  channels: [Int],
  scope: Scope<Strip>,
  safes: Safes<Strip>,
) {
  claim every channel, after in console {
    keeps_safe_fields((old console)[channel], after, safes, channel)
  }

  claim every channel, after in console {
    keeps_safe_bands((old console)[channel].eq.bands, after.eq.bands, safes, channel)
  }

  spec before = console
  outcomes = scenes.recall_scene_with_safes(edit console, scene, channels, scope, safes) catch _ {
    return
  }

  prove every channel, after in console {
    keeps_safe_fields(before[channel], after, safes, channel)
      and keeps_safe_bands(before[channel].eq.bands, after.eq.bands, safes, channel)
  } by {
    if channels.has(channel) and scene.strips.get(channel) is some(stored) {
      an_outcome_keeps_safe_fields(
        outcomes[channel],
        before[channel],
        after,
        stored,
        scope,
        safes,
        channel,
      )
    }
  }
}

proof fn an_outcome_keeps_safe_fields(
  outcome: OutcomeWithSafes,
  before: Strip,
  after: Strip,
  stored: StoredStrip,
  scope: Scope<Strip>,
  safes: Safes<Strip>,
  channel: Int,
) {
  require scenes.is_outcome_with_safes(outcome, before, after, stored, scope, safes, channel)

  claim keeps_safe_fields(before, after, safes, channel)
  claim keeps_safe_bands(before.eq.bands, after.eq.bands, safes, channel)
}

spec fn keeps_safe_fields(before: Strip, after: Strip, safes: Safes<Strip>, channel: Int) -> Bool {
  (not safes.covers(channel, "name") or after.name == before.name)
    and (not safes.covers(channel, "preamp.gain") or after.preamp.gain == before.preamp.gain)
    and (not safes.covers(channel, "preamp.phantom")
      or after.preamp.phantom == before.preamp.phantom)
    and (not safes.covers(channel, "preamp.trim") or after.preamp.trim == before.preamp.trim)
    and (not safes.covers(channel, "gate") or after.gate == before.gate)
    and (not safes.covers(channel, "insert") or after.insert == before.insert)
    and (not safes.covers(channel, "pan.0") or after.pan.0 == before.pan.0)
    and (not safes.covers(channel, "pan.1") or after.pan.1 == before.pan.1)
    and (not safes.covers(channel, "groups") or after.groups == before.groups)
    and (not safes.covers(channel, "fader") or identical(after.fader, before.fader))
}

spec fn keeps_safe_bands(
  before: [Band; 4],
  after: [Band; 4],
  safes: Safes<Strip>,
  channel: Int,
) -> Bool {
  every band in 0..4 {
    at = path.item_of("eq.bands", band)
    (not safes.covers(channel, path.child_of(at, "gain")) or after[band].gain == before[band].gain)
      and (not safes.covers(channel, path.child_of(at, "width"))
        or identical(after[band].width, before[band].width))
      and (not safes.covers(channel, path.child_of(at, "shape"))
        or after[band].shape == before[band].shape)
  }
}

// A scope that was made by hand covers the same stored paths, less those that are safe.
pub fn safes_are_as_if_left_out(
  before: Strip,
  stored: StoredStrip,
  scope: Scope<Strip>,
  safes: Safes<Strip>,
  channel: Size,
  by_hand: Scope<Strip>,
) -> ProofOnly<Bool> {
  proved require every at, _ in stored.values {
    by_hand.covers(at) == (scope.covers(at) and not safes.covers(channel, at))
  }

  claim result

  prove every first: Map<Text, Value> {
    every second: Map<Text, Value> {
      every after: Strip {
        if recalls(after, before, first)
            and every at: Text { identical(first.get(at), second.get(at)) } {
          recalls(after, before, second)
        }
      }
    }
  }

  var one = copy before, other = copy before
  var is_one_refused = false, is_other_refused = false
  _ = scenes.recall_with_safes(edit one, stored, scope, safes, channel) catch _ {
    is_one_refused = true
  }

  _ = scenes.recall(edit other, stored, by_hand) catch _ { is_other_refused = true }
  proof_only(is_one_refused == is_other_refused and identical(one, other))
}

// From setting the safes to the cue, with whatever others were set before.
pub fn a_show_keeps_what_it_made_safe(
  edit live: Strip,
  edit safes: Safes<Strip>,
  stored: StoredStrip,
  scope: Scope<Strip>,
) {
  claim succeeds
  claim live.preamp.gain == old live.preamp.gain
  claim live.eq.bands[2].gain == (old live).eq.bands[2].gain

  proof a_pattern_fits_a_band()
  safes.set(:every_channel("preamp"))
  safes.set(:one_channel(1, "eq.bands.*.gain"))
  _ = safes.clear(:one_channel(1, "preamp"))
  prove safes.has(:every_channel("preamp")) and safes.has(:one_channel(1, "eq.bands.*.gain"))
  prove safes.covers(1, "preamp.gain") and safes.covers(1, "eq.bands.2.gain")
  safe_fields_are_left_alone(edit live, stored, scope, safes, 1)
}

proof fn a_pattern_fits_a_band() {
  claim pattern.is_fitted<Strip>("eq.bands.*.gain", "eq.bands.2.gain")

  prove has_field<Strip>("eq.bands.2.gain")
}

inline spec fn has_field<S: Recallable>(at: Str) -> Bool { S.has_field("", at) }

pub fn a_wholly_safe_channel_is_recalled_unchanged(
  edit live: Strip,
  stored: StoredStrip,
  scope: Scope<Strip>,
  safes: Safes<Strip>,
  channel: Size,
) {
  claim if safes.has(:whole_channel(channel)) { succeeds and identical(live, old live) }

  prove if safes.has(:whole_channel(channel)) {
    every at: Text { safes.covers(channel, at) }
  }

  prove every changes: Map<Text, Value> {
    if every at: Text { changes.get(at) is none } {
      every after: Strip { recalls(after, live, changes) == identical(after, live) }
    }
  }

  _ = scenes.recall_with_safes(edit live, stored, scope, safes, channel)
}

pub fn stored_safes_load_again(safes: Safes<Strip>) -> Safes<Strip> {
  claim succeeds and every safe: Safe { result.has(safe) == safes.has(safe) }

  Safes<Strip>.load(safes.store())
}

pub fn a_table_is_made(written: [(Str, Str)]) -> Renames<Strip> { Renames<Strip>.of(written) }

// Whatever is in the table, even an old path that this build still uses.
pub fn the_full_scope_restores_through_a_table(
  edit live: Strip,
  saved: Strip,
  table: Renames<Strip>,
) fails Refusal {
  claim succeeds and identical(live, saved)

  stored = scenes.store(saved)
  prove strip.adds_every_field<Strip>(Map(), stored.values, "")
  prove strip.adds_only_fields<Strip>(Map(), stored.values, "")
  proof a_stored_strip_has_just_its_fields<Strip>(stored.values)
  renamed = scenes.rename(stored, table)
  prove identical(renamed, stored)
  _ = scenes.recall(edit live, renamed, Scope.full())
}

proof fn a_stored_strip_has_just_its_fields<S: Recallable>(values: Map<Text, Value>) {
  require strip.adds_every_field<S>(Map(), values, ""), strip.adds_only_fields<S>(Map(), values, "")

  claim has_just_fields<S>(values)
}

// No channel is lost, or takes another's values.
pub fn each_channel_is_renamed(scene: Scene, table: Renames<Strip>) -> Scene {
  claim result.strips.size == scene.strips.size and every channel, stored in result.strips {
    is_renaming(scene.strips[channel].values, stored.values, table)
      and keeps_fields<Strip>(scene.strips[channel].values, stored.values)
      and keeps_holders_apart(scene.strips[channel].values, stored.values)
  }

  scenes.rename_scene(scene, table)
}

inline spec fn recalls<S: Recallable>(after: S, before: S, changes: Map<Text, Value>) -> Bool {
  after.is_recall_of(some(before), "", changes)
}

// An older build's strip, with fields that have since moved.
pub data OldStrip { preamp: Preamp, tone: [Band; 2], fx: Insert }

// Whatever the older build had safe is safe wherever the table leads it.
pub fn a_saved_safe_follows_its_field(
  before: Safes<OldStrip>,
  table: Renames<Strip>,
) -> Safes<Strip> {
  claim every channel: Size {
    every at: Text {
      every field: Text {
        if before.covers(channel, at) and table.leads(at, field) and has_field<Strip>(field) {
          result.covers(channel, field)
        }
      }
    }
  }

  prove every safe: Safe {
    every channel: Int {
      every at: Text {
        every field: Text {
          if protects<OldStrip>(safe, channel, at) and table.leads(at, field) {
            protects_through(safe, table, channel, field)
          }
        }
      }
    }
  } by {
    prove every chosen: Text {
      not pattern.reaches<OldStrip>(chosen, at) or pattern.reaches_old(chosen, at)
    }
  }

  Safes<Strip>.load_rest(scenes.rename_safes(before.store(), table))
}
