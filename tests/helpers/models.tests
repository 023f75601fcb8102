// What the plain models share. None of it calls the package.
import scenes { Reason }

// Turns a drawn number into one of a list's items.
pub fn picked(list: [Text], pick: Size) -> Str { list[pick % list.size] }

// Whether a path is one of those that were chosen, or is below one.
pub fn is_chosen(path: Str, chosen: [Text]) -> Bool {
  names = path.split('.').list()
  any depth in 1..=names.size { chosen.has(names[..depth].join(".")) }
}

// Each way of writing a path with some of its names as stars.
pub fn spellings(path: Str) -> List<Text> {
  (first, rest) = path.cut('.')
  endings = spellings(rest else return [first, "*"])
  endings.flat_map(ending => ["{first}.{ending}", "*.{ending}"])
}

// A refusal in a form that can be compared even if it quotes a NaN.
pub fn summary(path: Str, reason: Reason, limits: Str) -> Text { "{path}, {reason}, {limits}" }
