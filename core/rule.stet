// Finds the ranges in a type's rules. type_parts only gives one for a rule about a single field of
// the type itself, so any other is read from its source. A condition that isn't understood gives no
// range, which is safe, since it's the type's own `where` that decides what fits.
import type_parts
import ./path
import ./range { Range }
import ./tokens

// A range that some fields have to be in. Their target is a path from the type that has the rule,
// in which `*` stands for every position. It isn't a pattern, whose `*` would fit a name too.
pub data Limit { target: Text, range: Range }

// One condition of a `where`, or one claim.
pub data Rule {
  text: Text,  // Its message, or else its source.
  limits: List<Limit> = [],
  // Whether the rule says nothing more than its one limit does.
  is_one_range: Bool = false,
  // The paths that the rest of it names. Some may not be the type's, such as a constant's name.
  mentions: List<Text> = [],
}

pub fn read(declared: type_parts.Rule) -> Rule {
  text = Text(declared.message else declared.source)
  known = declared.range else return Rule { ..read_source(declared.source), text }
  if known.unit is not :number { return Rule { text, mentions: [known.part] } }
  Rule { text, limits: [Limit { target: known.part, range: range.of(known) }], is_one_range: true }
}

// `at` is the path of the type that has the rule.
pub fn Limit.applies_to(self, field: Str, at: Str) -> Bool {
  rest = path.after(field, at) else return false
  if not @target.has('*') { return rest == @target }

  var names = rest.split('.')
  for wanted in @target.split('.') {
    name = names.next() else return false
    if name != wanted and not (wanted == "*" and name.to_int() is not none) { return false }
  }

  names.next() is none
}

// Narrows one field's range by the rules of the type that's at a path.
pub fn narrow(edit known: Range, field: Str, at: Str, rules: [Rule]) {
  for rule in rules {
    for limit in rule.limits {
      if limit.applies_to(field, at) { known.narrow(limit.range) }
    }
  }
}

// Whether the rule is just a range for this field.
pub fn Rule.is_range_of(self, field: Str, at: Str) -> Bool {
  @is_one_range and @limits.any(limit => limit.applies_to(field, at))
}

// The target that each name stands for, apart from the names of fields.
type Names = Map<Text, Text>

fn read_source(source: Str) -> Rule {
  var rule = Rule { text: source }
  names: Names = Map.of_pairs([("it", ""), ("self", "")])
  if tokens.without_literals(source) is some(code) {
    rule.add_all(tokens.of(code), names)
  } else {
    rule.mention(tokens.of(source), names)
  }

  rule
}

// With one of these beside them, conditions that `and` joins don't all have to hold.
const loose_words: List<Text> = ["or", "else", "catch", "if", "match", "for", "while", "=", "=>"]

// Adds the conditions that `and` joins.
// allow(may-not-terminate): It only recurses into brackets, and runs when the program is built.
fn Rule.add_all(edit self, words: [Text], names: Names) {
  if tokens.outermost(words).any(at => loose_words.has(words[at])) { return @mention(words, names) }
  for condition in tokens.split(words, word => word == "and") { @add(condition, names) }
}

fn Rule.add(edit self, words: [Text], names: Names) {
  // The last token outside brackets opens them, if the condition ends with a bracketed part.
  opening = tokens.outermost(words).last() else return
  if words[opening..] is not ["(" | "\{", _, ..] { return @add_comparisons(words, names) }

  closing = words.size - if words is [.., ",", _] { 2 } else { 1 }
  inside = words[opening + 1..closing]
  match (words[..opening], inside) {
    ([], _) => @add_all(inside, names)
    (["every", item, "in", ..], _) => @add_each(item, words[3..opening], inside, names)
    (["every", _, ",", item, "in", ..], _) => @add_each(item, words[5..opening], inside, names)
    (call, [item, "=>", ..]) if receiver_of_all(call) is some(items) =>
      @add_each(item, items, inside[2..], names)
    else => @mention(words, names)
  }
}

// What comes before `.all`, if that's how these end.
fn receiver_of_all(words: [Text]) -> List<Text>? {
  if words is [.., ".", "all"] { return copy words[..words.size - 2] }

  name = try words.last()?.strip_suffix(".all")
  words[..words.size - 1] + [Text(name)]
}

// Adds a condition on each item of an array or a List.
fn Rule.add_each(edit self, item: Str, items: [Text], condition: [Text], names: Names) {
  target = target_of(items, names) else return @mention(items + condition, names)
  var inner = copy names
  inner[item] = path.child(target, "*")
  @add_all(condition, inner)
}

// Adds a chain of comparisons such as `-15 <= gain <= 15`, or a test such as `gain is 1..=20`.
fn Rule.add_comparisons(edit self, words: [Text], names: Names) {
  operands = tokens.split(words, is_operator)
  is_plain = operands.all(
    each => number_of(each) is not none
      or target_of(each[if each.first() == "-" { 1 } else { 0 }..], names) is not none
  )
  if not is_plain { return @mention(words, names) }

  operators = words.filter(is_operator)
  if operators is ["is", ".." | "..="] {
    @add_comparison(operands[1], operands[0], false, names)
    @add_comparison(operands[0], operands[2], operators[1] == "..", names)
    return
  }

  if operators.is_empty() { return @mention(words, names) }
  for at, operator in operators {
    (left, right) = (operands[at], operands[at + 1])
    match operator {
      "<" | "<=" => @add_comparison(left, right, operator == "<", names)
      ">" | ">=" => @add_comparison(right, left, operator == ">", names)
      else => @mention(left + right, names)
    }
  }
}

fn is_operator(word: Text) -> Bool { word is "<" | "<=" | ">" | ">=" | "is" | ".." | "..=" }

fn Rule.add_comparison(edit self, lesser: [Text], greater: [Text], is_open: Bool, names: Names) {
  if number_of(lesser) is some(low) and target_of(greater, names) is some(target) {
    @limits.push(Limit { target, range: Range { low: range.bound(low, is_open) } })
  } else if number_of(greater) is some(high) and target_of(lesser, names) is some(target) {
    @limits.push(Limit { target, range: Range { high: range.bound(high, is_open) } })
  } else {
    @mention(lesser, names)
    @mention(greater, names)
  }
}

// Notes what's named by a condition that gives no range.
fn Rule.mention(edit self, words: [Text], names: Names) {
  for at, word in words {
    // A method may read all of what it's called on.
    named = if words.get(at + 1) == "(" { word.cut_last('.').0 } else { word[..] }
    if target_of([Text(named)], names) is some(target) { @mentions.push(target) }
  }
}

// A number or a duration that's written out, with an integer in decimal.
fn number_of(words: [Text]) -> Text? {
  (sign, word) = match words {
    [only] => ("", only)
    ["-", only] => ("-", only)
    else => return none
  }

  if not word[0].is_digit() { return none }

  digits = word.replace("_", "")
  for (prefix, radix) in [("0x", 16), ("0o", 8), ("0b", 2)] {
    if digits.strip_prefix(prefix) is some(rest) { return "{sign}{try rest.parse_digits(radix)}" }
  }

  "{sign}{digits}"
}

// The target for a field that's written as `inner.gain` or `bands[2].gain`.
fn target_of(words: [Text], names: Names) -> Text? {
  first = try words.first()
  initial = try first.get(0)
  if not (initial.is_letter() or initial == '_') { return none }

  (name, below) = first.cut('.')
  var target = path.join(names.get(name) else name, below else "")
  var rest = words[1..]
  loop {
    match rest {
      [] => return target
      ["[", index, "]", ..] if index.to_int() is some(position) => {
        target = path.item(target, position)
        rest = rest[3..]
      }
      [".", member, ..] => {
        target = path.child(target, member)
        rest = rest[2..]
      }
      else => return none
    }
  }
}
