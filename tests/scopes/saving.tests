// Saving a scope, and loading it in this build or a later one.
import bytes
import json
import scenes { Scope, StoredScope, UnknownPaths }
import /tests/helpers/show { LaterStrip, Strip }

// Takes a scope through both of the forms that it can be saved in.
fn through_files(scope: Scope<Strip>) -> StoredScope {
  from_json = json.decode<StoredScope>(json.encode(scope.store()))
  expect bytes.try_decode<StoredScope>(bytes.encode(scope.store())) == from_json
  from_json
}

test "this build loads the scope that it saved" {
  scope = each(Scope<Strip>.full(), Scope<Strip>.of([]), Scope<Strip>.of(["*.on", "eq", "eq"]))
  expect Scope<Strip>.load(through_files(scope)) == scope
}

// Show files outlive builds, so this form mustn't change.
test "a scope's JSON keeps its form" {
  expect json.encode(Scope<Strip>.full().store()) == `"full"`
  expect json.encode(Scope<Strip>.of(["eq", "*.on"]).store()) == `{"paths":["eq","*.on"]}`
}

test "a saved pattern, parent or full scope covers the fields that a later build adds" {
  chosen = each("sends.*.level", "sends")
  expect Scope<LaterStrip>.load(through_files(Scope.of([chosen]))).covers("sends.3.level")
  expect Scope<LaterStrip>.load(through_files(Scope.full())).covers("gain")
}

test "a load lists every path that this build doesn't know, and the rest can be asked for" {
  stored = through_files(Scope.of(["preamp", "fader", "*.on", "eq.*"]))
  expect Scope<LaterStrip>.load(stored) fails failure
    and failure == UnknownPaths { paths: ["preamp", "*.on"] }
    and "{failure}" == `the strip has no field at "preamp", "*.on"`

  expect Scope<LaterStrip>.load_rest(stored) == Scope<LaterStrip>.of(["fader", "eq.*"])
}

test "the rest of a scope may be nothing, which isn't the full scope" {
  expect Scope<LaterStrip>.load_rest(:paths(["preamp", ""])) == Scope<LaterStrip>.of([])
}

test "another kind of file isn't taken for a scope" {
  expect json.try_decode<StoredScope>(each("\{}", "[]", `{"strips":[]}`, `{"safes":[]}`)) is none
}
