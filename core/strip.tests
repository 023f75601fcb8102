test "a record that skips a field is refused" {
  expect require_no_skips("Strip", [])
  expect require_no_skips("Strip", ["meter"]) fails Refused { message, .. }
    and message == "Strip can't skip meter, since each recall would reset it."
}

test "an empty array is refused" {
  expect require_items(1)
  expect require_items(0) fails Refused { .. }
}

test "a List whose items have no fields is refused" {
  expect require_fields(false)
  expect require_fields(true) fails Refused { .. }
}
