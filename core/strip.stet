// Goes through a strip's type by its parts. Each shape of type has a block here.
import type_parts { Array, Nothing }
import ./field { Field }
import ./path
import ./setting { Setting }
import ./value { Values }

pub trait Recallable: Owned + Copy reads, builds {
  // The fields at or below a path, in the order that they're declared.
  fields(at: Str) -> List<Field>

  // Adds the value of each field at or below a path.
  store(self, at: Str, edit values: Values)

  else "A strip can hold numbers, Bools, Text, Durations, records, arrays and variants."
}

every Setting is Recallable {
  fn fields(at: Str) -> List<Field> { [Field { path: at, kind: Self.kind(), range: Self.range() }] }

  fn store(self, at: Str, edit values: Values) { value.add(edit values, at, @value()) }
}

every Decimal is Recallable {
  fn fields(at: Str) -> List<Field> { [Field { path: at, kind: :decimal }] }

  fn store(self, at: Str, edit values: Values) { value.add(edit values, at, :decimal(@text())) }
}

// A refined or distinct type has the same path as the type beneath it.
every wrapper of Recallable is Recallable {
  fn fields(at: Str) -> List<Field> {
    var found = List<Field>()
    for _part<F> in Self { found.append(F.fields(at)) }
    field.narrow(edit found, at, Self.facts.rules)
    found
  }

  fn store(self, at: Str, edit values: Values) {
    for part in Self { self[part].store(at, edit values) }
  }
}

every record of Recallable is Recallable {
  fn fields(at: Str) -> List<Field> {
    var found = List<Field>()
    for part<F> in Self {
      found.append(F.fields(path.member(at, part.name, part.index)))
    }

    field.narrow(edit found, at, Self.facts.rules)
    found
  }

  fn store(self, at: Str, edit values: Values) {
    for part in Self {
      self[part].store(path.member(at, part.name, part.index), edit values)
    }
  }
}

Array<T: Recallable, n> is Recallable {
  fn fields(at: Str) -> List<Field> {
    var found = List<Field>()
    for index in 0..n { found.append(T.fields(path.item(at, index))) }
    found
  }

  fn store(self, at: Str, edit values: Values) {
    for index, item in self { item.store(path.item(at, index), edit values) }
  }
}

every variant of Nothing is Recallable {
  fn fields(at: Str) -> List<Field> {
    var names = List<Text>()
    for case in Self { names.push(case.name) }
    [Field { path: at, kind: :choice(names) }]
  }

  fn store(self, at: Str, edit values: Values) {
    match self {
      for case(_) => value.add(edit values, at, :choice(case.name))
    }
  }
}
