// Goes through a strip's type by its parts. Each shape of type has a block here.
import type_parts { Array }
import ./field { Field }
import ./path
import ./setting { Setting }

pub trait Recallable: Owned + Copy reads, builds {
  // The fields at or below a path, in the order that they're declared.
  fields(at: Str) -> List<Field>

  else "A strip can hold numbers, Bools, Text, Durations, records, arrays and variants."
}

every Setting is Recallable {
  fn fields(at: Str) -> List<Field> { [Field { path: at, kind: Self.kind(), range: Self.range() }] }
}

every Decimal is Recallable {
  fn fields(at: Str) -> List<Field> { [Field { path: at, kind: :decimal }] }
}

// A refined or distinct type has the same path as the type beneath it.
every wrapper of Recallable is Recallable {
  fn fields(at: Str) -> List<Field> {
    var found = List<Field>()
    for _part<F> in Self { found.append(F.fields(at)) }
    field.narrow(edit found, at, Self.facts.rules)
    found
  }
}

every record of Recallable is Recallable {
  fn fields(at: Str) -> List<Field> {
    var found = List<Field>()
    for part<F> in Self {
      found.append(F.fields(path.member(at, part.name, part.index)))
    }

    field.narrow(edit found, at, Self.facts.rules)
    found
  }
}

Array<T: Recallable, n> is Recallable {
  fn fields(at: Str) -> List<Field> {
    var found = List<Field>()
    for index in 0..n { found.append(T.fields(path.item(at, index))) }
    found
  }
}

// A variant or an optional is one field, since what's below it depends on its case.
every variant of Recallable is Recallable {
  fn fields(at: Str) -> List<Field> {
    var names = List<Text>()
    for case in Self { names.push(case.name) }
    [Field { path: at, kind: :choice(names) }]
  }
}
