// The terms and lemmas that the proofs in core/moves.stet use.
part of renames

spec fn Renames.is_sound(self, values: Values, plan: Plan) -> Bool {
  are_apart(plan.moved, plan.taken) and @are_sound(values, plan.moved, plan.shut_out)
}

spec fn Renames.has_moved(
  self,
  moving: Text?,
  position: Int,
  values: Values,
  moved: Map<Text, Text>,
) -> Bool {
  holder = moving else return true
  moved.get(holder) is some(to)
    and @leads(holder, to)
    and values.has(holder)
    and value.is_holder(values[holder])
    and @is_used_for(position, holder)
}

spec fn Renames.are_placed_if_needed(self, values: Values, places: Places) -> Bool {
  every holder, stored in values {
    every to: Text {
      if value.is_holder(stored) and @leads(holder, to) { @are_placed(values, places) }
    }
  }
}

spec fn Renames.are_by_rename(self, values: Values, paths: [List<Text>]) -> Bool {
  paths.size == @new_paths.size and every position, covered in paths {
    every at: Text {
      covered.has(at) == (values.has(at) and @is_used_for(position, at))
    }
  }
}

spec fn Renames.is_listed(self, origin: Str, places: [Place]) -> Bool {
  opaque
  every at: Text {
    if at == origin or @leads(origin, at) {
      any place in places { place.is_for(at, origin) }
    }
  }
}

spec fn Renames.are_placed(self, values: Values, places: Places) -> Bool {
  opaque
  every at, _ in values {
    places.has(at, at) and every to: Text { not @leads(at, to) or places.has(to, at) }
  }
}

spec fn are_apart(moved: Map<Text, Text>, taken: Set<Text>) -> Bool {
  every at, to in moved {
    taken.has(to) and every other, other_to in moved { other == at or other_to != to }
  }
}

// The moves so far keep the rules, and no later one can undo that.
spec fn Renames.are_sound(
  self,
  values: Values,
  moved: Map<Text, Text>,
  shut_out: Set<Text>,
) -> Bool {
  every at, to in moved {
    values.has(at)
      and @leads(at, to)
      and not values.has(to)
      and (is_carried(values, moved, at, to)
        or (not @fields.has(at) or @fields.has(to))
          and (not value.is_holder(values[at]) or @is_fenced(values, moved, shut_out, at, to)))
  }
}

// What is_taken_along says, in terms of the moves.
spec fn is_carried(values: Values, moved: Map<Text, Text>, at: Str, to: Str) -> Bool {
  opaque
  any holder, holder_to in moved {
    holder != at
      and values.get(holder) is some(:choice(_) | :count(_))
      and path.within(at, holder)
      and to == holder_to + at[holder.size..]
  }
}

// No other field's value is below a holder's new path, or can move there.
spec fn Renames.is_fenced(
  self,
  values: Values,
  moved: Map<Text, Text>,
  shut_out: Set<Text>,
  holder: Str,
  to: Str,
) -> Bool {
  opaque
  every other, _ in values {
    path.within(other, holder)
      or not path.within(other, to) and every other_to: Text {
        if @leads(other, other_to) and path.within(other_to, to) {
          shut_out.has(other) and not moved.has(other)
        }
      }
  }
}

// They include each value of another field that's below a holder's new path, or is led there.
spec fn Renames.are_strangers(
  self,
  values: Values,
  holder: Str,
  to: Str,
  strangers: [Text],
) -> Bool {
  opaque
  every other, _ in values {
    path.within(other, holder)
      or strangers.has(other)
      or not path.within(other, to)
        and every other_to: Text { not @leads(other, other_to) or not path.within(other_to, to) }
  }
}

// What a move's role says about its value.
spec fn Renames.is_proposal(self, move: Move, values: Values, moved: Map<Text, Text>) -> Bool {
  values.has(move.at) and @leads(move.at, move.to) and match move.role {
    :setting => not value.is_holder(values[move.at])
    :holder(strangers) =>
      value.is_holder(values[move.at]) and @are_strangers(values, move.at, move.to, strangers)
    :held => moved.has(move.at) or is_carried(values, moved, move.at, move.to)
  }
}

spec fn is_made(before: Plan, move: Move, after: Plan) -> Bool {
  every at: Text {
    after.moved.get(at) == (if at == move.at { some(move.to) } else { before.moved.get(at) })
      and after.taken.has(at) == (at == move.to or before.taken.has(at))
      and after.shut_out.has(at)
        == (before.shut_out.has(at) or move.role is :holder(strangers) and strangers.has(at))
  }
}

proof fn Renames.leads_one_way(self, at: Str) {
  claim every one: Text {
    every other: Text {
      if @leads(at, one) and @leads(at, other) { one == other }
    }
  }
}

proof fn Renames.keeps_place(self, position: Int, holder: Str, at: Str) {
  claim every holder_to: Text {
    every to: Text {
      if @is_used_for(position, holder)
          and @is_used_for(position, at)
          and @leads(holder, holder_to)
          and @leads(at, to)
          and path.within(at, holder) {
        to == holder_to + at[holder.size..]
      }
    }
  }
}

proof fn Renames.stays_sound(self, values: Values, before: Plan, move: Move, after: Plan) {
  require @is_sound(values, before), @is_proposal(move, values, before.moved)
  require @allows(move, values, before), is_made(before, move, after)

  claim @is_sound(values, after)

  @leads_one_way(move.at)
  prove not before.moved.has(move.at)
  prove if move.role is :holder(_) {
    @is_fenced(values, after.moved, after.shut_out, move.at, move.to)
  }

  prove every at, to in after.moved {
    if is_carried(values, before.moved, at, to) { is_carried(values, after.moved, at, to) }
  }

  prove every at, to in before.moved {
    if @is_fenced(values, before.moved, before.shut_out, at, to) {
      @is_fenced(values, after.moved, after.shut_out, at, to)
    }
  }
}
