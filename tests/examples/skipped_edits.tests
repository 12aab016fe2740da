// Lines that are edited while the rule s is skipped, and what its next run then says.
import findings { Options, Report, Snapshot }
import ../helpers { after_runs, edited, marked, marked_texts, night, quick, skipping, summary }

const unused_os = "one / import os !s:os is unused / three"

test "a warning that's kept on an edited line only excuses one with its wording" {
  current = marked("one / import os, sys / three")
  expect summary(quick(marked(unused_os), current)) == "skipped 2"

  baseline = after_runs(unused_os, [current])
  expect night(baseline, "one / import os, sys !s:sys is unused / three") == "new 2, fixed 2"
  expect night(baseline, "one / import os, sys !s:os is unused / three") == "2->2 position"

  both = marked("one / import os, sys !s:os is unused !s:sys is unused / three")
  expect summary(findings.compare(baseline, both)) == "new 2, 2->2 position"
  expect findings.compare(baseline, both).new == [both.warnings[1]]
}

test "that lasts through more quick runs, even one that only lists its text" {
  baseline = after_runs(unused_os, [
    marked("one / import os, sys / three"),
    marked("zero / one / import os, sys / three"),
    Snapshot { other_paths: Set.of(["a"]) },
  ])

  expect night(baseline, "zero / one / import os, sys !s:sys is unused / three") == "new 3, fixed 3"
  expect night(baseline, "zero / one / import os, sys !s:os is unused / three") == "3->3 position"

  both = marked("zero / one / import os, sys !s:os is unused !s:sys is unused / three")
  expect summary(findings.compare(baseline, both)) == "new 3, 3->3 position"
  expect findings.compare(baseline, both).new == [both.warnings[1]]
}

test "it ends once its rule has run" {
  checked = marked("one / import os, sys !s:os is unused / three")
  baseline = after_runs(unused_os, [marked("one / import os, sys / three")])
  expect findings.compare(baseline, checked).refreshed() == checked
}

test "a line that was only shifted or indented still accepts any message" {
  shifted = marked("zero / one / {each("", "  ")}import os, sys / three")
  baseline = after_runs("one / import os, sys !s:os is unused / three", [shifted])
  expect night(baseline, "zero / one / import os, sys !s:sys is unused / three") == "3->3 position"
}

test "a warning that's kept on a neighbor's edited line hides no other there" {
  before = `def f(): / user = load(cfg, "user") !s:bad type / path = load(cfg, "dir") / return path`
  baseline = after_runs(before, [marked(`def f(): / path = load(cfg, "folder") / return path`)])
  expect night(baseline, `def f(): / path = load(cfg, "folder") !s:unsafe call / return path`)
    == "new 2, fixed 2"
}

test "a warning follows an edit that removed a word of its message" {
  before = "top / # this line does the real work !s:line too long (81) / end"
  current = marked("top / # this call does the real work / end")
  expect summary(quick(marked(before), current)) == "skipped 2"

  baseline = after_runs(before, [current])
  expect night(baseline, "top / # this call does the real work !s:line too long (83) / end")
    == "2->2 position"
}

test "if that word was what it was about, it's fixed at night" {
  current = marked("one / import sys / three")
  expect summary(quick(marked(unused_os), current)) == "skipped 2"
  expect night(after_runs(unused_os, [current]), "one / import sys !s:sys is unused / three")
    == "new 2, fixed 2"
}

test "it doesn't matter to a like warning on a line that wasn't edited" {
  before = "f / import os !s:os is unused / g / import os, sys !s:os is unused"
  baseline = after_runs(before, [marked("f / import os, sys / g / import os, sys")])
  expect night(baseline, "f / import os, sys !s:os is unused / g / import os, sys !s:other")
    == "2->2 position, 4->4 position"
  expect night(baseline, "f / import os, sys !s:other / g / import os, sys !s:os is unused")
    == "new 2, 4->4 position, fixed 2"
}

const stays = "1 / 2 / 3 / 4 / 5"

test "it can move away, though a like line with another message arrives" {
  by_day = marked("{stays} / f1 / f2 / x(a, c) / f3")
  baseline = after_runs("{stays} / f1 / f2 / x(a, b) !s:slow / f3", [by_day])
  current =
    marked_texts([("a", "{stays} / x(a, c) !s:unsafe"), ("b", "f1 / f2 / x(a, c) !s:slow / f3")])

  expect summary(findings.compare(baseline, current)) == "new 6, 8->b:3 move with 3"
}

test "it doesn't stop a like line with another message from moving in" {
  code = "f1 / f2 / x(a, c) !s:unsafe / f3"
  baseline = quick(
    marked_texts([("a", "{stays} / x(a, b) !s:slow"), ("b", "{stays} / {code}")]),
    marked_texts([("a", "{stays} / x(a, c)"), ("b", "{stays} / f1 / f2 / x(a, c) / f3")]),
  ).refreshed()
  current = marked_texts([("a", "{stays} / {code}"), ("b", stays)])
  expect summary(findings.compare(baseline, current)) == "b:8->8 move with 3, fixed 6"
}

test "it follows an edit in a function that moved, past a clean line that reads as it did" {
  (gap, other) = (each("", " / "), each("", " / "))
  baseline = after_runs("def f(): / run(a) /  / def g(): / run(a) !s", [
    marked("{gap}def g(): / run(a, b) / def f(): / {other}run(a) / "),
  ])

  current = marked("{gap}def g(): / run(a, b) !s / def f(): / {other}run(a) / ")
  expect findings.compare(baseline, current).new == []
}

test "two skipped rules can run again at different times" {
  baseline = marked("top / f(a, b) !s:slow !t:odd / end")
  first = findings.compare(baseline, marked("top / f(a, c) / end"), skipping(["s", "t"]))
  kept = marked("top / f(a, c) !s:slow !t:odd / end")
  expect summary(first) == "skipped 2, skipped 2"
  expect first.refreshed() == Snapshot { ..kept, on_edited_lines: Set.of(kept.warnings) }

  second =
    findings.compare(first.refreshed(), marked("top / f(a, c) !s:slow / end"), skipping(["t"]))
  expect summary(second) == "2->2 position, skipped 2"
  expect second.refreshed() == Snapshot { ..kept, on_edited_lines: Set.of([kept.warnings[1]]) }

  third = findings.compare(second.refreshed(), marked("top / f(a, c) !s:other !t:other / end"))
  expect summary(third) == "new 2, 2->2 position, fixed 2"
  expect third.new[0].rule == "t" and third.fixed[0].message == "odd"
}

test "a warning still needs its wording after the edit is undone" {
  before = "top / f(a, b) !s:slow / end"
  baseline = after_runs(before, [marked("top / f(a, c) / end"), marked("top / f(a, b) / end")])
  expect baseline == edited(marked(before))
  expect night(baseline, "top / f(a, b) !s:other / end") == "new 2, fixed 2"
  expect night(baseline, before) == "2->2 position"
}

test "if two lines become one, it only takes the warning of the more alike" {
  baseline = marked("top / f(a, b, x) !s:p / f(a, b, c, y) !s:q / end")
  report = quick(baseline, marked("top / f(a, b, c, z) / end"))
  expect summary(report) == "fixed 2, skipped 3"
  expect report.refreshed() == edited(marked("top / f(a, b, c, z) !s:q / end"))
}

test "a warning that's admitted on the edited line doesn't need its wording" {
  report = quick(marked("top / f(a, b) !s:slow / end"), marked("top / f(a, c) !q / end"))
  expect report.refreshed_admitting(_ => true) == edited(marked("top / f(a, c) !q !s:slow / end"))
}
