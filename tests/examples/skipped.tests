// Rules that weren't run. The rule s is the slow one, and q the quick one.
import findings { InputError, Options, Report, Snapshot, Warning }
import json
import ../helpers { edited, marked, marked_texts, quick, skipping, stating, summary }

test "a quick run skips the slow rule's warning, and a refresh keeps it" {
  (baseline, current) = (marked("one !q / two !s / three"), marked("one !q / two / three"))
  expect summary(quick(baseline, current)) == "1->1 position, skipped 2"
  expect quick(baseline, current).skipped == [baseline.warnings[1]]
  expect json.encode(quick(baseline, current).refreshed()) == json.encode(baseline)

  plain = findings.compare(baseline, current)
  expect summary(plain) == "1->1 position, fixed 2"
  expect plain.refreshed() == current
}

test "it's still there after the next quick run, and is accepted when its rule runs" {
  current = marked("one !q / two / three")
  refreshed = quick(marked("one !q / two !s / three"), current).refreshed()
  expect summary(quick(refreshed, current)) == "1->1 position, skipped 2"
  expect quick(refreshed, current).refreshed() == refreshed
  expect summary(findings.compare(refreshed, marked("one !q / two !s / three")))
    == "1->1 position, 2->2 position"
  expect summary(findings.compare(refreshed, marked("one !q / two / three !s")))
    == "new 3, 1->1 position, fixed 2"
}

test "the other rules go on" {
  report = quick(marked("one !q / two !s / three"), marked("one / two / three !q"))
  expect summary(report) == "new 3, fixed 1, skipped 2"
  expect report.refreshed() == marked("one / two !s / three")
  expect report.refreshed_admitting(_ => true) == marked("one / two !s / three !q")
}

test "a text that the quick run finds clean keeps its contents" {
  baseline = marked("one / two !s / three")
  report =
    quick(baseline, each(Snapshot { other_paths: Set.of(["a"]) }, marked("one / two / three")))
  expect summary(report) == "skipped 2"
  expect report.refreshed() == baseline and report.refreshed_admitting(_ => true) == baseline
}

test "it keeps them under its new path, if it's only listed and its rename is stated" {
  options = Options { ..skipping(["s"]), renames: Map.of_pairs([("a", "b")]) }
  baseline = marked_texts([("a", "one / two !s"), ("b", "other !s")])
  report = findings.compare(baseline, Snapshot { other_paths: Set.of(["b", "c"]) }, options)
  expect summary(report) == "renamed a->b, fixed b:1, skipped 2"
  expect report.refreshed()
    == Snapshot { ..marked_texts([("b", "one / two !s")]), other_paths: Set.of(["c"]) }
}

test "that rename may be stated in steps" {
  steps = stating([("a", "b"), ("b", "c"), ("c", "d")])
  options = Options { ..steps, skipped_rules: Set.of(["s"]) }
  report = findings.compare(marked("x !q / y !s"), Snapshot { other_paths: Set.of(["d"]) }, options)
  expect summary(report) == "renamed a->d, fixed 1, skipped 2"
  expect report.refreshed() == marked_texts([("d", "x / y !s")])
}

test "a deleted text's warning is fixed" {
  baseline = marked_texts([("a", "one / two !s / three"), ("b", "x !q / y !s")])
  report = quick(baseline, marked_texts([("b", "x !q / y")]))
  expect report.fixed == [baseline.warnings[0]] and report.skipped == [baseline.warnings[2]]
  expect report.refreshed() == marked_texts([("b", "x !q / y !s")])
}

test "several warnings are skipped in order, and a refresh keeps them all" {
  var baseline = marked("one !s !s / two !q")
  baseline.warnings.push(Warning { path: "a", line: 0, rule: "s" })
  report = findings.compare(baseline, marked("one / two"), skipping(["q", "s"]))
  expect summary(report) == "skipped 0, skipped 1, skipped 1, skipped 2"
  expect report.skipped.map(warning => warning.rule) == ["s", "s", "s", "q"]
  expect report.refreshed() == Snapshot { ..baseline, warnings: report.skipped }
}

test "the report has a skipped warning where it was, and a refresh has it where it is" {
  baseline = marked("one !q / two !s / three")
  path = each("a", "b")
  report = quick(baseline, marked_texts([(path, "zero / one !q /   two / three")]))
  expect report.skipped == [baseline.warnings[1]]
  expect report.refreshed() == marked_texts([(path, "zero / one !q /   two !s / three")])
}

test "warnings on the whole text and on its end stay there, however it's rewritten" {
  on = Warning { path: "a", line: 0, column: 4, rule: "s", message: "m" }
  baseline = Snapshot { ..marked("one / two / three"), warnings: [on, Warning { ..on, line: 4 }] }
  expect quick(baseline, marked("other")).refreshed()
    == Snapshot { ..marked("other"), warnings: [on, Warning { ..on, line: 2 }] }
}

test "a warning whose line is gone is fixed, so that it can't excuse one on another line" {
  current = marked(each("one !q", "one !q / three", "one !q / other / three"))
  report = quick(marked("one !q / two !s / three"), current)
  expect summary(report) == "1->1 position, fixed 2"
  expect report.refreshed() == current
}

// Checks that a quick run and a refresh leave just the warnings that a full run of the same texts
// would find, when none of those is new.
fn check_followed(baseline: Snapshot, full: Snapshot) {
  report = quick(baseline, Snapshot { ..full, warnings: full.warnings.filter(w => w.rule != "s") })
  expect report.fixed == []
  expect report.refreshed() == Snapshot {
    ..findings.compare(full, full).refreshed(),
    on_edited_lines: full.on_edited_lines,
  }
}

test "a skipped warning keeps to its own line among those that read the same" {
  baseline = marked("f / x / g / x !s / h / x")
  check_followed(baseline, marked("x / new / f / x / g / x !s / h / x"))
  check_followed(baseline, marked("g / x !s / h / x / f / x"))
  check_followed(baseline, marked("f / g / x !s / h"))
}

test "it's kept on a like line if the diff guesses that its own was the one that went" {
  check_followed(marked("f / x / x !s / g"), marked("f / x !s / g"))
  check_followed(marked("f / x !s / x / g"), marked("f / x !s / g"))
}

test "it follows an edit of its line, even if a line like the old one is left" {
  check_followed(
    marked("top / f(a b) !s !s / end"),
    edited(marked("top / new / f(a c) !s !s / end")),
  )
  check_followed(
    marked("f(a b) / top / f(a b) !s !q"),
    edited(marked("f(a b) / top / f(a c) !s !q")),
  )
}

test "it doesn't follow one that leaves the line less alike than the options allow" {
  options = Options { ..skipping(["s"]), min_line_likeness: 70 }
  expect summary(findings.compare(marked("f(a b) !s"), marked("f(a c)"), options)) == "fixed 1"
}

test "it follows an edit that removed a word of its message, and is judged at night" {
  report = quick(marked("import a b !s:a is unused !s:b is unused"), marked("import c b"))
  expect report.refreshed() == edited(marked("import c b !s:a is unused !s:b is unused"))

  current = marked("import c b !s:b is unused !s:c is unused")
  night = findings.compare(report.refreshed(), current)
  expect night.new == [current.warnings[1]]
  expect night.fixed.map(warning => warning.message) == ["a is unused"]
}

test "it keeps its message, even if the edit changed a number that's quoted there" {
  expect quick(marked("wait(a 80) !s:80 is too long"), marked("wait(a 90)")).refreshed()
    == edited(marked("wait(a 90) !s:80 is too long"))
}

const stays = "1 / 2 / 3 / 4 / 5 / 6 / 7 / 8"

test "it follows its code to another text, even if a like line stays behind" {
  baseline = marked("x / {stays} / f1 / f2 / x !s / f3")
  check_followed(baseline, marked_texts([("a", "x / {stays}"), ("b", "x / f1 / f2 / x !s / f3")]))
}

test "it's skipped if its text is gone but its code isn't, unless moves are off" {
  baseline = marked_texts([("a", "{stays} / f1 / f2 / x !s / f3"), ("b", "y !q")])
  check_followed(baseline, marked_texts([("b", "y !q / f1 / f2 / x !s / f3")]))

  current = marked_texts([("b", "y !q / f1 / f2 / x / f3")])
  expect quick(baseline, current).moves() == []
  options = Options { ..skipping(["s"]), min_moved_witnesses: none }
  expect summary(findings.compare(baseline, current, options)) == "b:1->b:1 position, fixed 11"
}

test "it doesn't go to a copy of its code, or to a like line that has none of its witnesses" {
  code = "f1 / f2 / x / f3"
  baseline = marked("{stays} / f1 / f2 / x !s / f3")
  check_followed(baseline, marked_texts([
    ("a", "new / {stays} / f1 / f2 / x !s / f3"),
    ("b", code),
  ]))
  expect summary(quick(baseline, marked_texts([("a", stays), ("b", "g1 / g2 / x / g3")])))
    == "fixed 11"
}

test "it follows a rename that only the skipped warnings would have shown" {
  check_followed(
    marked("h1 / h2 / h3 / x !s / y !s"),
    marked_texts([("a", "h1 / h2 / h3 / import b"), ("b", "h1 / h2 / h3 / x !s / y !s")]),
  )

  check_followed(
    marked_texts([("a", "h1 / h2 / h3 / f(x) !s"), ("b", "h1 / h2 / h3 / f(y)")]),
    marked_texts([("a", "h1 / h2 / h3 / f(y)"), ("b", "h1 / h2 / h3 / f(x) !s")]),
  )
}

test "it stays in a text that only it would have kept from another that was merged in" {
  check_followed(
    marked_texts([("a", "p !q / q / r / s !s / t"), ("b", "import a / u !s")]),
    marked_texts([("b", "u !s / p !q / q / r / s !s / t")]),
  )
}

test "it follows a rename that the other rules show, though the old path has a like line" {
  check_followed(
    marked_texts([("a", "h1 / h2 !s / h3 / x !q"), ("b", "h1 / h2 / h3 / y")]),
    marked_texts([("a", "h1 / h2 / h3 / y"), ("b", "h1 / h2 !s / h3 / x !q")]),
  )
}

test "if both texts were also edited, such a rename has to be stated" {
  baseline = marked_texts([("a", "h1 / h2 !s / h3 / x !q"), ("b", "h1 / h2 / h3 / y")])
  current = marked_texts([("a", "h1 / h2 / h3 / y / z"), ("b", "h1 / h2 / h3 / x !q / z")])
  expect quick(baseline, current).refreshed()
    == marked_texts([("a", "h1 / h2 !s / h3 / y / z"), ("b", "h1 / h2 / h3 / x !q / z")])

  options = Options { ..skipping(["s"]), renames: Map.of_pairs([("a", "b"), ("b", "a")]) }
  expect findings.compare(baseline, current, options).refreshed().warnings.map(w => w.path)
    == ["b", "b"]
}

test "a current warning from a skipped rule is refused" {
  run = marked("one !q / two !s / three")
  expect findings.compare(run, run, skipping(["s"])) fails :not_skipped("s")
  expect findings.compare(Snapshot {}, run, skipping(["s", "q"])) fails :not_skipped("q")
  expect "{InputError.not_skipped("slow")}"
    == "the rule slow is said to be skipped, but has a current warning"
}

test "names are compared exactly, and one that no warning has does nothing" {
  run = marked("one !q / two !s / three")
  expect summary(findings.compare(run, run, skipping(["S", "t"]))) == "1->1 position, 2->2 position"
}
