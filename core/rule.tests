fn limits(source: Str) -> Text {
  read_source(source).limits.map(limit => "{limit.target} {limit.range}").join(", ")
}

test limits {
  "-15 <= gain <= 15"                       => "gain at least -15, gain at most 15"
  "15>gain>-15"                             => "gain below 15, gain above -15"
  "gain is 1..20"                           => "gain at least 1, gain below 20"
  "0 <= low < high <= 20_000"               => "low at least 0, high at most 20000"
  "(a <= 1 and (b <= 2))\n  and c % 2 == 0" => "a at most 1, b at most 2"
  "a <= 1 and (b <= 2 or c)"                => "a at most 1"
  "-limit <= gain <= 15"                    => "gain at most 15"

  "a <= 0x7e and b >= -0b11"                => "a at most 126, b at least -3"
  "a >= 1.5e-3 and b < 1_000ms"             => "a at least 1.5e-3, b below 1000ms"

  "it.pan.0 <= 5"                           => "pan.0 at most 5"
  "@a <= 1 and self.b <= 2"                 => "a at most 1, b at most 2"
  "eq.bands[2].gain <= 5"                   => "eq.bands.2.gain at most 5"

  "every g in it \{ g <= 5 }"               => "* at most 5"
  "every i, b in eq.bands \{ b.gain <= 5 }" => "eq.bands.*.gain at most 5"
  "every row in rows \{ row.all(g => g <= 5) } and a < 2" => "rows.*.* at most 5, a below 2"
}

// Each of these holds of some strip in which `a` is over 5.
test "a rule that allows more than it seems to gives no range" {
  source = each(
    "a <= 5 and b or(c)",
    "not 1 <= a <= 5",
    "not (a <= 5 and b)",
    "if b and a <= 5 and c \{ d }",
    "if b \{ a <= 5 }",
    "(a <= 5) == b",
    "is_odd(a <= 5)",
    "any a in gains \{ a <= 5 }",
    "gains.any(a => a <= 5)",
    "every a in gains[1..] \{ a <= 5 }",
    "every g in gains \{ ok = b and a <= 5 and c\n not ok }",
    "a <= 5 * 2",
    "a - b <= 5",
    "-a <= 5",
    "a <= 0x5e-3",
    "a is 1..=5 | 9",
    "name != \"x and a <= 5 and y\"",
    `name != "{f("x and a <= 5 and y")}"`,
    "name != ``x ` and a <= 5 and ` y``",
    "name != \"\"\"\n  \" and a <= 5 and \"\n  \"\"\"",
  )

  expect limits(source) == ""
}

test "a range is read whatever it's joined to, and however it's laid out" {
  (range, expected) = each(
    ("a <= 5", "a at most 5"),
    ("rows[1].a is 1..=5", "rows.1.a at least 1, rows.1.a at most 5"),
    ("every g in rows[1].gains \{\n  g <= 5\n}", "rows.1.gains.* at most 5"),
    ("gains.all(\n  g => g <= 5,\n)", "gains.* at most 5"),
    ("eq.gains\n  .all(g => \{ g <= 5 })", "eq.gains.* at most 5"),
    ("rows[1].all(g => g <= 5)", "rows.1.* at most 5"),
    ("rows[1].gains.all(g => g <= 5)", "rows.1.gains.* at most 5"),
  )

  other = each(
    "is_on",
    "(b or c)",
    "gains.any(g => g <= 9)",
    `name != ""`,
    `name != "x or (b <= 9"`,
    `name != "\" and b <= 9 and \\"`,
    `name != "it's é \{ \u{41}"`,
    `not name.has('"')`,
    `not name.has('\'')`,
    `not name.has('{')`,
    "name != `\" and b <= 9 and \\`",
  )

  expect limits(each("{range} and {other}", "{other}\n  and {range}")) == expected
}
