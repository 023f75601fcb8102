// Finds the ranges in a type's rules. type_parts only gives one for a rule about a single field of
// the type itself, so any other is read from its source. A condition that isn't understood gives no
// range, which is safe, since it's the type's own `where` that decides what fits.
import type_parts
import ./path
import ./range { Range }
import ./tokens

// A range that the fields at a pattern have to be in. The pattern is a path from the type that has
// the rule, in which `*` stands for every position.
pub data Limit { pattern: Text, range: Range }

// One condition of a `where`, or one claim.
pub data Rule { limits: List<Limit> = [] }

pub fn read(declared: type_parts.Rule) -> Rule {
  known = declared.range else return read_source(declared.source)
  if known.unit is not :number { return Rule {} }
  Rule { limits: [Limit { pattern: known.part, range: range.of(known) }] }
}

// The pattern that each name stands for, apart from the names of fields.
type Names = Map<Text, Text>

fn read_source(source: Str) -> Rule {
  var rule = Rule {}

  // What's between quotes could be taken for code.
  if source.bytes.any(byte => byte is '"' | '\'' | '`') { return rule }

  rule.add_all(tokens.of(source), Map.of_pairs([("it", ""), ("self", "")]))
  rule
}

// With one of these beside them, conditions that `and` joins don't all have to hold.
const loose_words: List<Text> = ["or", "else", "catch", "if", "match", "for", "while", "=", "=>"]

// Adds the conditions that `and` joins.
fn Rule.add_all(edit self, words: [Text], names: Names) {
  if tokens.outermost(words).any(at => loose_words.has(words[at])) { return }
  for condition in tokens.split(words, word => word == "and") { @add(condition, names) }
}

fn Rule.add(edit self, words: [Text], names: Names) {
  // The last token outside brackets opens them, if the condition ends with a bracketed part.
  opening = tokens.outermost(words).last() else return
  if words[opening] is not "(" | "\{" { return @add_comparisons(words, names) }

  inside = words[opening + 1..words.size - 1]
  match (words[..opening], inside) {
    ([], _) => @add_all(inside, names)
    (["every", item, "in", ..], _) => @add_each(item, words[3..opening], inside, names)
    (["every", _, ",", item, "in", ..], _) => @add_each(item, words[5..opening], inside, names)
    ([call], [item, "=>", ..]) if call.strip_suffix(".all") is some(items) =>
      @add_each(item, [Text(items)], inside[2..], names)
    else => {}
  }
}

// Adds a condition on each item of an array or a List.
fn Rule.add_each(edit self, item: Str, items: [Text], condition: [Text], names: Names) {
  pattern = pattern_of(items, names) else return
  var inner = copy names
  inner[item] = path.child(pattern, "*")
  @add_all(condition, inner)
}

// Adds a chain of comparisons such as `-15 <= gain <= 15`, or a test such as `gain is 1..=20`.
fn Rule.add_comparisons(edit self, words: [Text], names: Names) {
  operands = tokens.split(words, is_operator)
  is_plain = operands.all(
    each => number_of(each) is not none
      or pattern_of(each[if each.first() == "-" { 1 } else { 0 }..], names) is not none
  )
  if not is_plain { return }

  operators = words.filter(is_operator)
  if operators is ["is", ".." | "..="] {
    @add_comparison(operands[1], operands[0], false, names)
    @add_comparison(operands[0], operands[2], operators[1] == "..", names)
    return
  }

  for at, operator in operators {
    (left, right) = (operands[at], operands[at + 1])
    if operator is "<" | "<=" { @add_comparison(left, right, operator == "<", names) }
    if operator is ">" | ">=" { @add_comparison(right, left, operator == ">", names) }
  }
}

fn is_operator(word: Text) -> Bool { word is "<" | "<=" | ">" | ">=" | "is" | ".." | "..=" }

fn Rule.add_comparison(edit self, lesser: [Text], greater: [Text], is_open: Bool, names: Names) {
  if number_of(lesser) is some(low) and pattern_of(greater, names) is some(pattern) {
    @limits.push(Limit { pattern, range: Range { low: range.bound(low, is_open) } })
  } else if number_of(greater) is some(high) and pattern_of(lesser, names) is some(pattern) {
    @limits.push(Limit { pattern, range: Range { high: range.bound(high, is_open) } })
  }
}

// A number or a duration that's written out, with an integer in decimal.
fn number_of(words: [Text]) -> Text? {
  (sign, word) = match words {
    [only] => ("", only)
    ["-", only] => ("-", only)
    else => return none
  }

  if not word[0].is_digit() { return none }

  digits = word.replace("_", "")
  for (prefix, radix) in [("0x", 16), ("0o", 8), ("0b", 2)] {
    if digits.strip_prefix(prefix) is some(rest) { return "{sign}{try rest.parse_digits(radix)}" }
  }

  "{sign}{digits}"
}

// The pattern for a field that's written as `inner.gain` or `bands[2].gain`.
fn pattern_of(words: [Text], names: Names) -> Text? {
  first = try words.first()
  if not (first[0].is_letter() or first[0] == '_') { return none }

  (name, below) = first.cut('.')
  var pattern = path.join(names.get(name) else name, below else "")
  var rest = words[1..]
  loop {
    match rest {
      [] => return pattern
      ["[", index, "]", ..] if index.to_int() is some(position) => {
        pattern = path.item(pattern, position)
        rest = rest[3..]
      }
      [".", member, ..] => {
        pattern = path.child(pattern, member)
        rest = rest[2..]
      }
      else => return none
    }
  }
}
