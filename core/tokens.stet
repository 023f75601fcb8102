// Splits the source of a type's rule into tokens, and finds the brackets among them.

const operator_bytes = ascii_set("<>=!.")

// Names and numbers keep their dots, so `it.gain` and `1.5e-3` are one token each.
pub fn of(source: Str) -> List<Text> {
  var found = List<Text>()
  var is_joined = false
  bytes = source.replace("@", "self.").into_bytes()
  for at, byte in bytes {
    next = bytes.get(at + 1) else ' '
    if byte.is_space() or byte >= 128 {
      is_joined = false
      continue
    }

    if is_joined and continues(found[found.size - 1], byte, next) {
      found[found.size - 1].push(byte)
    } else {
      found.push("{Char(byte)}")
    }

    is_joined = true
  }

  found
}

fn continues(token: Str, byte: u8, next: u8) -> Bool {
  if operator_bytes.has(token[0]) { return operator_bytes.has(byte) }
  if not is_word_byte(token[0]) { return false }

  is_exponent = token.replace("_", "").lower_ascii().strip_suffix("e")?.to_float() is not none
  is_word_byte(byte) or byte == '.' and is_word_byte(next) or byte is '+' | '-' and is_exponent
}

fn is_word_byte(byte: u8) -> Bool { byte.is_letter() or byte.is_digit() or byte == '_' }

// The source with `""` in place of each text or character, so that nothing in one is taken for
// code. It's none if one has an interpolation, several lines or several backticks around it.
pub fn without_literals(source: Str) -> Text? {
  var code = List<u8>(), end = 0
  for at, byte in source.bytes {
    if at < end { continue }
    if byte is '"' | '\'' | '`' {
      end = at + try literal_size(source.bytes[at..], byte)
      code.extend(`""`)
    } else {
      code.push(byte)
    }
  }

  code.into_text()
}

// The size of the literal that the source starts with, including its quotes.
fn literal_size(source: [u8], quote: u8) -> Int? {
  if source.starts_with(`"""`) or source.starts_with("``") { return none }

  var next = 1
  for at, byte in source {
    if at < next { continue }
    if byte == quote { return at + 1 }
    if byte == '\n' or byte == '{' and quote == '"' { return none }
    if byte == '\\' and quote != '`' {
      next = at + if source.get(at + 1) == 'u' { 3 } else { 2 }
    }
  }

  none
}

// The positions of the tokens that are outside all brackets. An opening bracket can be one.
pub fn outermost(tokens: [Text]) -> List<Size> {
  var found = List<Size>(), depth = 0
  for at, token in tokens {
    if depth == 0 { found.push(at) }
    if token is "(" | "[" | "\{" { depth += 1 }
    if token is ")" | "]" | "}" { depth -= 1 }
  }

  found
}

// Splits tokens at the separators that are outside all brackets.
pub fn split(tokens: [Text], is_separator: fn(Text) -> Bool) -> List<List<Text>> {
  var parts = List<List<Text>>(), from = 0
  for at in outermost(tokens) {
    if is_separator(tokens[at]) {
      parts.push(copy tokens[from..at])
      from = at + 1
    }
  }

  parts.push(copy tokens[from..])
  parts
}
