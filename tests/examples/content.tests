import findings { Snapshot, Warning }
import ../helpers { marked, marked_texts, outcome, summary }

test "a warning follows a line that was moved and indented" {
  report = findings.compare(marked("f(x) !r / one / two"), marked("one / two /   f( x ) !r"))
  expect summary(report) == "1->3 content"
  expect report.persisting[0].evidence == :content(Frozen.of("  f( x )"))
}

test "a warning from another rule isn't excused" {
  expect outcome("f(x) !r", "f(x) !s") == "new 1, fixed 1"
}

test "a warning in another text isn't excused" {
  baseline = marked_texts([("a", "f(x) !r"), ("b", "f(x)")])
  current = marked_texts([("a", "f(x)"), ("b", "f(x) !r")])
  expect summary(findings.compare(baseline, current)) == "new b:1, fixed 1"
}

test "one old warning excuses only one of two copies" {
  expect outcome("x !r / one / two", "one / two / x !r / x !r") == "new 4, 1->3 content"
}

test "the message says which warning is new, even if its numbers changed" {
  baseline = marked("f(a, b) !r:b hides line 7 / one / two")
  current = marked("one / two / f(a, b) !r:a hides line 7 !r:b hides line 9")
  expect findings.compare(baseline, current).new.map(w => w.message) == ["a hides line 7"]
}

test "the column says which warning is new, if the messages don't" {
  at_4 = Warning { path: "a", line: 1, column: 4, rule: "r", message: "one" }
  at_9 = Warning { ..at_4, column: 9, message: "two" }
  baseline = Snapshot { ..marked("x"), warnings: [Warning { ..at_9, message: "three" }] }
  current = Snapshot { ..marked("x"), warnings: [at_4, at_9] }
  expect findings.compare(baseline, current).new == [at_4]
}

test "surroundings say which of two identical lines was moved, and which is new" {
  before = "open / x !r / close / 1 / 2 / 3 / 4"
  expect outcome(before, "1 / x !r / 2 / 3 / 4 / open / x !r / close") == "new 2, 2->7 content"
}
