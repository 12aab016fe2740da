import findings { Evidence, Snapshot, Warning }
import ../helpers { marked, outcome, summary }

test "a warning follows its line past added and removed ones" {
  report = findings.compare(marked("a !r / b / c / d !r"), marked("new / a !r / d !r"))
  expect summary(report) == "1->2 position, 4->3 position"
  expect report.persisting.map(found => found.evidence) == [:position(1), :position(-1)]
}

test "position says which of two identical lines has the new warning" {
  expect outcome("a / x / b / x !r", "a / x !r / b / x !r") == "new 2, 4->4 position"
  expect outcome("a / x !r / b / x !r", "a / x / b / x !r") == "4->4 position, fixed 2"
}

test "the message says which of two identical lines was inserted" {
  before = "import jobs / @task !untyped:send / def send"
  after = "import jobs / @task !untyped:poll / def poll / @task !untyped:send / def send"
  expect outcome(before, after) == "new 2, 2->4 content"
}

test "so does the column" {
  at = Warning { path: "a", line: 2, column: 3, rule: "no-print" }
  inserted = Warning { ..at, line: 3, column: 5 }
  baseline = Snapshot { ..marked("def f /   print(x)"), warnings: [at] }
  current = Snapshot {
    ..marked("def f /   if x /     print(x) /   print(x)"),
    warnings: [inserted, Warning { ..at, line: 4 }],
  }

  expect findings.compare(baseline, current).new == [inserted]
}

test "a block that takes a moved one's place doesn't inherit the warning on its bracket" {
  before = "fn f / } !r:f / 1 / 2 / 3"
  expect outcome(before, "fn g / } !r:g / 1 / 2 / 3 / fn f / } !r:f") == "new 2, 2->7 content"
}

test "a position that's sure counts for more than the message" {
  expect outcome("1 / x !r:a / 2", "1 / x !r:b / 2 / x !r:a") == "new 4, 2->2 position"
}

test "identical lines keep their positions when one is indented to another's column" {
  at = Warning { path: "a", line: 1, column: 1, rule: "r" }
  baseline = Snapshot { ..marked("x /  x"), warnings: [at, Warning { ..at, line: 2, column: 2 }] }
  indented = baseline.warnings.map(warning => Warning { ..warning, column: warning.column + 1 })
  current = Snapshot { ..marked(" x /   x"), warnings: indented }
  expect summary(findings.compare(baseline, current)) == "1->1 position, 2->2 position"
}

test "an inserted line doesn't inherit the warning at its number" {
  expect outcome("old !r", "fresh !r / old !r") == "new 1, 1->2 position"
}

test "indenting a text or changing its line endings keeps its positions" {
  baseline = marked("a / b !r")
  texts: Map<Text, Text> = Map.of_pairs([("a", each("  a\n  b\n", "a\r\nb\r\n", "\u{feff}a\nb"))])
  expect summary(findings.compare(baseline, Snapshot { ..baseline, texts })) == "2->2 position"
}

test "a second warning on an unchanged line is new" {
  report = findings.compare(marked("f(a, b) !r:b"), marked("f(a, b) !r:a !r:b"))
  expect report.new.map(warning => warning.message) == ["a"]
}

test "a warning on a whole text or its end survives a rewrite" {
  whole = Warning { path: "a", line: 0, rule: "r" }
  baseline = Snapshot { ..marked("one"), warnings: [whole, Warning { ..whole, line: 2 }] }
  current = Snapshot { ..marked("x / y / z"), warnings: [whole, Warning { ..whole, line: 4 }] }
  expect summary(findings.compare(baseline, current)) == "0->0 position, 2->4 position"
}

test "thousands of lines inserted among identical ones leave every position exact" {
  before = List.filled_by(2_000, _ => "same !r").join(" / ")
  after = List.filled_by(2_000, n => "inserted {n} !r / same !r").join(" / ")
  report = findings.compare(marked(before), marked(after))
  expect report.persisting.size == 2_000
  for found in report.persisting {
    expect found.after.line == 2 * found.before.line and found.evidence is :position(_)
  }
}

expect "{Evidence.position(0)}" == "the same line"
expect "{Evidence.position(3)}" == "the same line, 3 lower"
expect "{Evidence.position(-2)}" == "the same line, 2 higher"
