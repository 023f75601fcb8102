// The workings of the recalls in scenes.stet: choosing the stored values, reporting on them, and
// going through a console's channels.
part of scenes

fn StoredStrip.in_scope<S: Recallable>(take self, scope: Scope<S>) -> StoredStrip {
  claim are_in_scope(result.values, old self, scope)

  var covered = self
  keep_covered(edit covered.values, scope)
  covered
}

fn StoredStrip.inside(self, parents: Set<Text>) -> StoredStrip {
  StoredStrip { values: @values.filter((at, _) => path.is_within_any_or_root(at, parents)) }
}

fn StoredStrip.outside(self, parents: Set<Text>) -> StoredStrip {
  claim every at: Text {
    identical(
      result.values.get(at),
      if path.within_any_or_root(at, parents) { none } else { @values.get(at) },
    )
  }

  var rest = copy self
  rest.values.retain((at, _) => not path.is_within_any_or_root(at, parents))
  rest
}

// Compares the values that a recall was given with those that the strip has after it.
fn mismatches(changes: Map<Text, Value>, present: Map<Text, Value>) -> Recalled {
  var kept = Set<Text>()
  for at, _ in present {
    // A variant or a List that the scene lacks is kept whole, whatever is stored below its path.
    // It's stored before its contents, so it's already in the set.
    if not changes.has(at) or path.is_below_any_or_root(at, kept) { kept.add(at) }
  }

  Recalled {
    not_in_scene: kept.keys(),
    not_in_strip: changes.filter_map((at, _) => if kept.has(at) or not present.has(at) {
      at
    } else {
      none
    }),
  }
}

// Goes through a console, and recalls each chosen channel that the scene has.
inline fn recall_channels<S: Recallable, O: ChannelOutcome>(
  edit console: [S],
  scene: Scene,
  channels: [Int],
  recall_one: fn(edit S, StoredStrip, Size) -> O fails Refusal,
) -> List<O> fails UnknownChannel {
  if channels.first_where(channel => not 0 <= channel < console.size) is some(channel) {
    fail UnknownChannel { channel }
  }

  var outcomes = List<O>()
  for channel in 0..console.size {
    outcomes.push(
      if not channels.has(channel) {
        O.if_not_chosen()
      } else if scene.strips.get(channel) is some(stored) {
        recall_one(edit console[channel], stored, channel) catch refused { O.if_refused(refused) }
      } else {
        O.if_not_stored()
      }
    )
  }

  outcomes
}

// The cases that are the same with safes and without.
trait ChannelOutcome: Owned {
  if_not_chosen() -> Self
  if_not_stored() -> Self
  if_refused(take refused: Refusal) -> Self
}

Outcome is ChannelOutcome {
  fn if_not_chosen() -> Self { :not_chosen }
  fn if_not_stored() -> Self { :not_stored }
  fn if_refused(take refused: Refusal) -> Self { :refused(refused) }
}

OutcomeWithSafes is ChannelOutcome {
  fn if_not_chosen() -> Self { :not_chosen }
  fn if_not_stored() -> Self { :not_stored }
  fn if_refused(take refused: Refusal) -> Self { :refused(refused) }
}
