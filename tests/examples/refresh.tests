import findings
import json
import ../helpers { marked, marked_texts, quick, summary }

test "a refresh moves what persists, drops what's fixed and admits nothing" {
  current = marked("fresh !r / mended / stays !r")
  refreshed = findings.compare(marked("mended !r / stays !r"), current).refreshed()
  expect refreshed == marked("fresh / mended / stays !r")
  expect summary(findings.compare(refreshed, current)) == "new 1, 3->3 position"
}

test "a fixed warning that comes back after a refresh is new" {
  refreshed = findings.compare(marked("a !r / b !r"), marked("a / b !r")).refreshed()
  expect summary(findings.compare(refreshed, marked("a !r / b !r"))) == "new 1, 2->2 position"
}

test "a second copy of a warning isn't admitted" {
  expect findings.compare(marked("a !r"), marked("a !r !r")).refreshed() == marked("a !r")
}

test "a refresh admits just the new warnings that the caller picks" {
  current = marked("a !r / b !adopted / c !r")
  report = findings.compare(marked("c !r"), current)
  expect report.refreshed_admitting(w => w.rule == "adopted") == marked("a / b !adopted / c !r")
  expect report.refreshed_admitting(_ => true) == current
}

test "a refreshed baseline holds only the texts that it needs, in order" {
  baseline = marked_texts([("z", "x !r"), ("b", "x !r")])
  current = marked_texts([("z", "x !r"), ("new", "x !r"), ("clean", "x"), ("b", "x !r")])
  refreshed = findings.compare(baseline, current).refreshed()
  expect refreshed.texts.keys() == ["b", "z"]
  expect refreshed.other_paths.keys() == ["clean", "new"]
}

test "a refreshed baseline is saved in this form" {
  baseline = marked_texts([("z", "top / f(a, b) !s:slow"), ("c", "clean")])
  current = marked_texts([("z", "top / f(a, c)"), ("c", "clean")])
  expect json.encode(quick(baseline, current).refreshed())
    == [
      `{"warnings":[{"path":"z","line":2,"column":0,"rule":"s","message":"slow"}],`,
      `"texts":{"z":"top\nf(a, c)\n"},"other_paths":["c"],`,
      `"on_edited_lines":[{"path":"z","line":2,"column":0,"rule":"s","message":"slow"}]}`,
    ].join("")
}
