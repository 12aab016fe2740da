import findings { InputError, Options, Snapshot, Warning }
import ../helpers { marked, marked_texts, stating, summary }

expect summary(findings.compare(Snapshot {}, Snapshot {})) == ""

test "a warning whose text is missing is refused" {
  lost = Snapshot { warnings: [Warning { path: "a", line: 1, rule: "r" }] }
  expect findings.compare(lost, Snapshot {}) fails :missing_text(:baseline, "a")
  expect findings.compare(Snapshot {}, lost) fails :missing_text(:current, "a")
}

test "a warning may be at the end of its text, but not past it" {
  at_end = Snapshot { ..marked("one / two"), warnings: [Warning { path: "a", line: 3, rule: "r" }] }
  expect summary(findings.compare(Snapshot {}, at_end)) == "new 3"

  stale = Snapshot { ..at_end, texts: marked("one").texts }
  expect findings.compare(stale, at_end) fails :missing_line(:baseline, "a", 3)
  expect findings.compare(at_end, stale) fails :missing_line(:current, "a", 3)
}

expect "{InputError.missing_line(:current, "a.py", 9)}"
  == "a current warning is on line 9 of a.py, which is past the end of its text"

fn refusal(baseline: Snapshot, current: Snapshot, options: Options = Options {}) -> Text {
  _ = findings.compare(baseline, current, options) catch error { return "{error}" }
  "accepted"
}

test "of several errors, a skipped rule's comes first, then a rename's, then the baseline's" {
  baseline = Snapshot { warnings: [Warning { path: "a", line: 1, rule: "r" }] }
  current = Snapshot {
    ..marked_texts([("b", "x")]),
    warnings: [Warning { path: "b", line: 3, rule: "s" }],
  }

  options = stating([("x", "c"), ("y", "c")])
  expect refusal(baseline, current, Options { ..options, skipped_rules: Set.of(["s"]) })
    == "the rule s is said to be skipped, but has a current warning"
  expect refusal(baseline, current, options) == "two texts are said to have been renamed to c"
  expect refusal(baseline, current) == "a baseline warning is about a, whose text wasn't given"
  expect refusal(marked("x !r"), current)
    == "a current warning is on line 3 of b, which is past the end of its text"
}
