import findings { InputError, Snapshot, Warning }
import ../helpers { marked, summary }

expect summary(findings.compare(Snapshot {}, Snapshot {})) == ""

test "a warning whose text is missing is refused" {
  lost = Snapshot { warnings: [Warning { path: "a", line: 1, rule: "r" }] }
  expect findings.compare(lost, Snapshot {}) fails :missing_text(:baseline, "a")
  expect findings.compare(Snapshot {}, lost) fails :missing_text(:current, "a")
}

test "a warning may be at the end of its text, but not past it" {
  at_end = Snapshot { ..marked("one / two"), warnings: [Warning { path: "a", line: 3, rule: "r" }] }
  expect summary(findings.compare(Snapshot {}, at_end)) == "new 3"

  stale = Snapshot { ..at_end, texts: marked("one").texts }
  expect findings.compare(stale, at_end) fails :missing_line(:baseline, "a", 3)
  expect findings.compare(at_end, stale) fails :missing_line(:current, "a", 3)
}

expect "{InputError.missing_line(:current, "a.py", 9)}"
  == "a current warning is on line 9 of a.py, which is past the end of its text"
