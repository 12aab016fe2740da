test "a snapshot reads back from JSON" (snapshot: Snapshot) {
  expect json.decode<Snapshot>(json.encode(snapshot)) == snapshot
}

test "a warning's column and message are optional" {
  saved = `{"warnings":[{"path":"a","line":1,"rule":"r"}]}`
  expect json.decode<Snapshot>(saved).warnings == [Warning { path: "a", line: 1, rule: "r" }]
}

test "a baseline that was saved without its edited lines has none" {
  saved = `{"warnings":[{"path":"a","line":1,"rule":"r"}],"texts":{"a":"x"},"other_paths":[]}`
  expect json.decode<Snapshot>(saved).on_edited_lines.is_empty()
}
