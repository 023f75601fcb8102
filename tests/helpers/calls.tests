// Calls of the package that several files of tests make, for any type of strip.
import scenes { Recallable, Recalled, Renames, Safe, Safes, Scope, StoredSafes, Value }

// Recalls a strip with one value replaced, and returns the refusal's message, or else "recalled".
pub fn answer_to<S: Recallable>(strip: S, path: Str, take value: Value) -> Text {
  var live = strip, stored = scenes.store(strip)
  stored.values[path] = value
  _ = scenes.recall(edit live, stored, Scope.full()) catch refusal { return "{refusal}" }
  "recalled"
}

pub fn safe_fields<S: Recallable>(safes: Safes<S>, channel: Int) -> List<Text> {
  scenes.paths<S>().filter(field => safes.is_safe(channel, field))
}

// Puts an older build's strip through a table, once or more, and recalls it with the full scope.
pub fn recall_renamed<S: Recallable, Old: Recallable>(
  before: S,
  saved: Old,
  renames: [(Str, Str)],
  times: Int = 1,
) -> (S, Recalled) {
  var live = before, stored = scenes.store(saved)
  for _ in 0..times { stored = scenes.rename(stored, Renames<S>.of(renames)) }
  report = scenes.recall(edit live, stored, Scope.full())
  (live, report)
}

// Puts saved safes through a table, and loads them.
pub fn load_renamed<S: Recallable>(saved: [Safe], renames: [(Str, Str)]) -> Safes<S> {
  Safes<S>.load(scenes.rename_safes(StoredSafes { safes: saved }, Renames<S>.of(renames)))
}
