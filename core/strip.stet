// Goes through a strip's type by its parts. Each shape of type has a block here.
import type_parts { Array, Refused, Unmet }
import ./changes { Changes }
import ./field { Field }
import ./path
import ./range { Range }
import ./refusal { Breach, Refusal }
import ./rule { Rule }
import ./setting { Setting }
import ./value { Values, includes }

pub trait Recallable: Owned + Copy reads, builds {
  // The fields at or below a path, in the order that they're declared. After a variant or a List
  // that `changes` has a value for come the fields of what it would hold. A stored count may be
  // damaged, so only pass changes that those have accepted.
  fields(at: Str, changes: Values) -> List<Field>
    claim if changes.is_empty() {
      every wanted: Text { Self.has_field(at, wanted) == field.lists(result, wanted) }
    }
    claim if changes.is_empty() { field.are_within_or_root(result, at) }
    claim if changes.is_empty() { field.are_apart(result) }

  // Whether this type, at a path, has a field whose path is `wanted`.
  spec has_field(at: Str, wanted: Str) -> Bool

  // Whether it has no fields at all. It's much quicker than listing them.
  is_blank() -> Bool { false }

  // Adds the value of each field at or below a path. Whatever is added later, recalling them gives
  // this value back.
  store(self, at: Str, edit values: Values)
    claim every later: Values {
      if includes(later, values) {
        includes(later, old values) and every live: Self? { @is_recall_of(live, at, later) }
      }
    }
    claim adds_every_field<Self>(old values, values, at)
    claim adds_only_fields<Self>(old values, values, at)

  // What a recall means: each field that `changes` has a value for holds exactly that value, and
  // every other field is as it is in `live`.
  spec is_recall_of(self, live: Self?, at: Str, changes: Values) -> Bool

  // The value that this part of a strip has after a recall. Each field takes its value from
  // `changes` if that has one, and otherwise from `live`. It's built anew and not edited, so that
  // every `where` is tested before anything changes.
  recalled(live: Self?, at: Str, changes: Changes) -> Self fails Refusal | Breach
    claim if succeeds { result.is_recall_of(live, at, changes.values) }
    claim if fails Refusal(refused) {
      refusal.quotes(refused.reason, changes.values.get(refused.path))
    }
    claim if fails {
      every wanted: Self { not wanted.is_recall_of(live, at, changes.values) }
    }
    claim if succeeds {
      every wanted: Self {
        if wanted.is_recall_of(live, at, changes.values) { identical(result, wanted) }
      }
    }

  // The fields at or below a path that a recall would change, or that `changes` has a bad value
  // for, in the order that they're declared. It builds nothing, so no rule is run that could panic.
  changed_fields(self, at: Str, changes: Values) -> List<Text>
    claim result.is_empty() == @is_recall_of(some(self), at, changes)

  else "A strip can hold numbers, Bools, Text, Durations, records, arrays, Lists and variants."
}

pub spec fn adds_every_field<T: Recallable>(before: Values, after: Values, at: Str) -> Bool {
  opaque
  every key: Text {
    if before.has(key) or T.has_field(at, key) { after.has(key) }
  }
}

// Each path that was added is that of one of T's fields, or is below one.
pub spec fn adds_only_fields<T: Recallable>(before: Values, after: Values, at: Str) -> Bool {
  opaque
  every key: Text {
    if after.has(key) and not before.has(key) {
      path.within_or_root(key, at)
        and any owner: Text { T.has_field(at, owner) and path.within_or_root(key, owner) }
    }
  }
}

every Setting is Recallable {
  fn fields(at: Str, _changes: Values) -> List<Field> {
    [Field { path: at, kind: Self.kind(), range: Self.range(), is_f32: Self.is_f32() }]
  }

  spec fn has_field(at: Str, wanted: Str) -> Bool { wanted == at }

  fn store(self, at: Str, edit values: Values) { value.add(edit values, at, @value()) }

  spec fn is_recall_of(self, live: Self?, at: Str, changes: Values) -> Bool {
    stored = changes.get(at) else return identical(live, some(self))
    @holds(stored)
  }

  fn recalled(live: Self?, at: Str, changes: Changes) -> Self fails Refusal {
    stored = changes.values.get(at) else return kept(live, at, Self.range())
    Self.from_value(stored) catch reason { fail Refusal { path: at, reason, range: Self.range() } }
  }

  fn changed_fields(self, at: Str, changes: Values) -> List<Text> {
    stored = changes.get(at) else return []
    recalled = Self.from_value(stored) catch _ { return [at] }
    if value.are_same(recalled.value(), @value()) { [] } else { [at] }
  }
}

every Decimal is Recallable {
  fn fields(at: Str, _changes: Values) -> List<Field> { [Field { path: at, kind: :decimal }] }

  spec fn has_field(at: Str, wanted: Str) -> Bool { wanted == at }

  fn store(self, at: Str, edit values: Values) { value.add(edit values, at, :decimal(@text())) }

  spec fn is_recall_of(self, live: Self?, at: Str, changes: Values) -> Bool {
    stored = changes.get(at) else return identical(live, some(self))
    stored is :decimal(digits) and Self.read(digits) == self
  }

  fn recalled(live: Self?, at: Str, changes: Changes) -> Self fails Refusal {
    stored = changes.values.get(at) else return kept(live, at)
    :decimal(digits) = stored else fail Refusal { path: at, reason: :wrong_kind(stored) }
    Self.read(digits) else fail Refusal { path: at, reason: :inexact(stored) }
  }

  fn changed_fields(self, at: Str, changes: Values) -> List<Text> {
    stored = changes.get(at) else return []
    if stored is :decimal(digits) and Self.read(digits) == self { [] } else { [at] }
  }
}

// A refined or distinct type has the same path as the type beneath it.
every wrapper of Recallable is Recallable {
  const rules: List<Rule> = Self.facts.rules.map(rule.read)

  fn fields(at: Str, changes: Values) -> List<Field> {
    var found = List<Field>()
    for _part<F> in Self { found.append(F.fields(at, changes)) }
    field.narrow(edit found, at, rules)
    found
  }

  spec fn has_field(at: Str, wanted: Str) -> Bool {
    for _part<F> in Self {
      if F.has_field(at, wanted) { return true }
    }

    false
  }

  fn is_blank() -> Bool {
    for _part<F> in Self {
      if not F.is_blank() { return false }
    }

    true
  }

  fn store(self, at: Str, edit values: Values) {
    for part in Self { self[part].store(at, edit values) }
  }

  spec fn is_recall_of(self, live: Self?, at: Str, changes: Values) -> Bool {
    for part<F> in Self {
      before: F? = if live is some(all) { all[part] } else { none }
      if not self[part].is_recall_of(before, at, changes) { return false }
    }

    true
  }

  fn recalled(live: Self?, at: Str, changes: Changes) -> Self fails Refusal | Breach {
    under_rules<Self>(rules, at, changes, () => Self {
      for part<F> => F.recalled(live.map(all => all[part]), at, changes)
    })
  }

  fn changed_fields(self, at: Str, changes: Values) -> List<Text> {
    var found = List<Text>()
    for part in Self { found.append(self[part].changed_fields(at, changes)) }
    found
  }
}

every record of Recallable is Recallable {
  const has_every_field: Bool = require_no_skips(Self.facts.name, Self.facts.skipped)
  const rules: List<Rule> = Self.facts.rules.map(rule.read)

  fn fields(at: Str, changes: Values) -> List<Field> {
    var found = List<Field>()
    spec var names = List<Text>()
    for part<F> in Self {
      // Our own proofs pass without these steps, but an importer's need them for a wide record.
      invariant if changes.is_empty() { field.are_children(found, at, names) }

      more = F.fields(path.member(at, part.name, part.index), changes)
      spec name = path.name_of(part.name, part.index)
      prove path.is_name(name) and not names.has(name)
      proof field.one_more_child(found, more, at, names, name)
      spec names = names + [name]
      field.append(edit found, more)
    }

    field.narrow(edit found, at, rules)
    found
  }

  spec fn has_field(at: Str, wanted: Str) -> Bool {
    for part<F> in Self {
      if F.has_field(path.member_of(at, part.name, part.index), wanted) { return true }
    }

    false
  }

  fn is_blank() -> Bool {
    for _part<F> in Self {
      if not F.is_blank() { return false }
    }

    true
  }

  fn store(self, at: Str, edit values: Values) {
    spec before = values
    for part in Self {
      // Our own proofs pass without this invariant, but an importer's need it for a wide record.
      invariant adds_only_fields<Self>(before, values, at)

      self[part].store(path.member(at, part.name, part.index), edit values)
    }
  }

  spec fn is_recall_of(self, live: Self?, at: Str, changes: Values) -> Bool {
    is_new = live is none and value.mentions(changes, at)
    var holds = true
    for part<F> in Self {
      before: F? = if is_new { part.default() } else { live.map(all => all[part]) }
      holds = holds
        and self[part].is_recall_of(before, path.member_of(at, part.name, part.index), changes)
    }

    holds
  }

  fn recalled(live: Self?, at: Str, changes: Changes) -> Self fails Refusal | Breach {
    _ = has_every_field  // Naming it has it checked, when the program is built.

    // If the scene brings in a record that the live strip doesn't have, such as an inserted
    // effect, the settings that it lacks start at their defaults.
    is_new = live is none and changes.has_any_within(at)

    built = under_rules<Self>(rules, at, changes, () => Self {
      for part<F> => F.recalled(
        if is_new { part.default() } else { live.map(all => all[part]) },
        path.member(at, part.name, part.index),
        changes,
      )
    })

    // Our own proofs pass without this step, but an importer's need it for a record of 20 fields.
    prove every wanted: Self {
      if wanted.is_recall_of(live, at, changes.values) { identical(built, wanted) }
    } by {
      for part in Self { prove identical(built[part], wanted[part]) }
    }

    built
  }

  fn changed_fields(self, at: Str, changes: Values) -> List<Text> {
    var found = List<Text>()
    for part in Self {
      found.append(self[part].changed_fields(path.member(at, part.name, part.index), changes))
    }

    found
  }
}

Array<T: Recallable, n> is Recallable {
  fn fields(at: Str, changes: Values) -> List<Field> {
    var found = List<Field>()
    for index in 0..n {
      invariant if changes.is_empty() {
        field.are_apart(found) and every each in found {
          any done in 0..index { path.within(each.path, path.item_of(at, done)) }
        }
      }

      found.append(T.fields(path.item(at, index), changes))
    }

    found
  }

  spec fn has_field(at: Str, wanted: Str) -> Bool {
    any index in 0..n { T.has_field(path.item_of(at, index), wanted) }
  }

  fn is_blank() -> Bool { n == 0 or T.is_blank() }

  fn store(self, at: Str, edit values: Values) {
    spec before = values
    for index, item in self {
      invariant every later: Values {
        if includes(later, values) {
          includes(later, before) and every done in 0..index {
            every live: T? { self[done].is_recall_of(live, path.item_of(at, done), later) }
          }
        }
      }

      item.store(path.item(at, index), edit values)
    }
  }

  spec fn is_recall_of(self, live: Self?, at: Str, changes: Values) -> Bool {
    every index in 0..n {
      self[index].is_recall_of(
        if live is some(all) { all[index] } else { none },
        path.item_of(at, index),
        changes,
      )
    }
  }

  fn recalled(live: Self?, at: Str, changes: Changes) -> Self fails Refusal | Breach {
    _ = has_items<n>  // Naming it has it checked, when the program is built.
    if n == 0 { panic("an empty array is refused when the program is built") }

    var items = [T.recalled(live.map(all => all[0]), path.item(at, 0), changes); n]

    // Our own proofs pass without these invariants, but an importer's need them for a long array.
    for index in 1..n {
      invariant every done in 0..index {
        items[done].is_recall_of(
          if live is some(all) { all[done] } else { none },
          path.item_of(at, done),
          changes.values,
        )
      }

      invariant every wanted: Self {
        if wanted.is_recall_of(live, at, changes.values) {
          every done in 0..index { identical(items[done], wanted[done]) }
        }
      }

      items[index] = T.recalled(live.map(all => all[index]), path.item(at, index), changes)
    }

    items
  }

  fn changed_fields(self, at: Str, changes: Values) -> List<Text> {
    var found = List<Text>()
    for index, item in self {
      found.append(item.changed_fields(path.item(at, index), changes))
    }

    found
  }
}

// A variant or an optional is one field, since what's below it depends on its case.
every variant of Recallable is Recallable {
  fn fields(at: Str, changes: Values) -> List<Field> {
    var names = List<Text>()
    for case in Self { names.push(case.name) }

    var found: List<Field> = [Field { path: at, kind: :choice(names) }]
    for case in Self {
      if changes.get(at) is some(:choice(name)) and name == case.name {
        for part<F> in case {
          found.append(
            F.fields(path.held(at, case.name, case.size, part.name, part.index), changes)
          )
        }
      }
    }

    found
  }

  spec fn has_field(at: Str, wanted: Str) -> Bool { wanted == at }

  fn store(self, at: Str, edit values: Values) {
    match self {
      for case(held) => {
        value.add(edit values, at, :choice(case.name))
        for part in case {
          held[part].store(path.held(at, case.name, case.size, part.name, part.index), edit values)
        }
      }
    }
  }

  spec fn is_recall_of(self, live: Self?, at: Str, changes: Values) -> Bool {
    stored = changes.get(at) else return identical(live, some(self))
    match self {
      for case(held) => {
        if not (stored is :choice(name) and name == case.name) { return false }

        for part<F> in case {
          before: F? = if live is some(case(others)) { others[part] } else { none }
          below = path.held_of(at, case.name, case.size, part.name, part.index)
          if not held[part].is_recall_of(before, below, changes) { return false }
        }

        true
      }
    }
  }

  fn recalled(live: Self?, at: Str, changes: Changes) -> Self fails Refusal | Breach {
    stored = changes.values.get(at) else return kept(live, at)
    :choice(name) = stored else fail Refusal { path: at, reason: :wrong_kind(stored) }
    for case in Self {
      if case.name == name {
        return case {
          for part<F> => F.recalled(
            if live is some(case(held)) { held[part] } else { none },
            path.held(at, case.name, case.size, part.name, part.index),
            changes,
          )
        }
      }
    }

    fail Refusal { path: at, reason: :unknown_choice(name) }
  }

  fn changed_fields(self, at: Str, changes: Values) -> List<Text> {
    stored = changes.get(at) else return []
    match self {
      for case(held) => {
        if not (stored is :choice(name) and name == case.name) { return [at] }

        for part in case {
          below = path.held(at, case.name, case.size, part.name, part.index)
          if not held[part].changed_fields(below, changes).is_empty() { return [at] }
        }

        []
      }
    }
  }
}

// A list is one field too, since its items depend on its size.
List<T: Recallable> is Recallable {
  fn fields(at: Str, changes: Values) -> List<Field> {
    var found: List<Field> = [Field { path: at, kind: :list }]
    if changes.get(at) is some(:count(size)) {
      for index in 0..size { found.append(T.fields(path.item(at, index), changes)) }
    }

    found
  }

  spec fn has_field(at: Str, wanted: Str) -> Bool { wanted == at }

  fn store(self, at: Str, edit values: Values) {
    value.add(edit values, at, :count(@size))
    spec before = values
    for index, item in self {
      invariant every later: Values {
        if includes(later, values) {
          includes(later, before) and every done in 0..index {
            every live: T? { self[done].is_recall_of(live, path.item_of(at, done), later) }
          }
        }
      }

      item.store(path.item(at, index), edit values)
    }
  }

  spec fn is_recall_of(self, live: Self?, at: Str, changes: Values) -> Bool {
    stored = changes.get(at) else return identical(live, some(self))
    stored is :count(size) and size == @size and every index in 0..@size {
      self[index].is_recall_of(
        if live is some(all) { all.get(index) } else { none },
        path.item_of(at, index),
        changes,
      )
    }
  }

  fn recalled(live: Self?, at: Str, changes: Changes) -> Self fails Refusal | Breach {
    _ = has_fields<T>  // Naming it has it checked, when the program is built.
    stored = changes.values.get(at) else return kept(live, at)
    :count(size) = stored else fail Refusal { path: at, reason: :wrong_kind(stored) }

    // The size may be damaged, so nothing is reserved for it.
    var items = List<T>()
    for index in 0..size {
      items.push(
        T.recalled(
          if live is some(all) { all.get(index) } else { none },
          path.item(at, index),
          changes,
        )
      )
    }

    items
  }

  fn changed_fields(self, at: Str, changes: Values) -> List<Text> {
    stored = changes.get(at) else return []
    if stored != :count(@size) { return [at] }

    for index, item in self {
      if not item.changed_fields(path.item(at, index), changes).is_empty() { return [at] }
    }

    []
  }
}

// Builds the type that's at a path, which has these rules. They narrow the ranges in a failure from
// further down, and one that isn't met is a failure of its own.
inline fn under_rules<T: Recallable>(
  rules: [Rule],
  at: Str,
  changes: Changes,
  build: fn() -> T fails Refusal | Breach | Unmet,
) -> T fails Refusal | Breach {
  build() catch failure {
    match failure {
      Refusal(below) => fail below.narrowed(at, rules)
      Breach(below) => fail below.narrowed(at, rules)
      Unmet(unmet) => fail Breach {
        rule: rules[unmet.rule],
        at,
        fields: T.fields(at, changes.values),
      }
    }
  }
}

fn kept<T: Copy>(live: T?, at: Str, range: Range = Range {}) -> T fails Refusal {
  live else fail Refusal { path: at, reason: :missing, range }
}

// A skipped field would be rebuilt from its default, and so reset by every recall.
fn require_no_skips(record: Str, skipped: [Str]) -> Bool fails Refused {
  if skipped.first() is some(name) {
    fail Refused { message: "{record} can't skip {name}, since each recall would reset it." }
  }

  true
}

const has_items<n>: Bool = require_items(n)

// An array is built from its first item, so an empty one couldn't be recalled.
fn require_items(size: Int) -> Bool fails Refused {
  if size == 0 {
    fail Refused { message: "A strip can't hold an empty array. Leave that field out." }
  }

  true
}

const has_fields<T: Recallable>: Bool = require_fields(T.is_blank())

// A damaged count is noticed when an item has no stored value, so each item has to have one.
fn require_fields(is_blank: Bool) -> Bool fails Refused {
  if is_blank {
    fail Refused {
      message: "A strip can't hold a List whose items have no fields. Hold their number instead.",
    }
  }

  true
}
