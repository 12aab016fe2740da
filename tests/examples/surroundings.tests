import findings { EditedLine, Options, Snapshot, Warning }
import json
import ../helpers { marked, marked_texts, outcome, summary }

test "a warning follows its line through an edit" {
  baseline = marked("open / send(a, b) !long:81 > 80 / close")
  current = marked("fresh / open / send(a, c) !long:95 > 80 / close")
  [found] = findings.compare(baseline, current).persisting else panic("expected one match")
  edited = EditedLine {
    was: Frozen.of("send(a, b)"),
    now: Frozen.of("send(a, c)"),
    likeness: 66,
    line_above: 2,
    line_below: 4,
  }

  expect found.evidence == :surroundings(edited)
  expect "{found.evidence}" == "an edited line in the same surroundings, 66% alike"
  expect json.encode(found).contains(`"was":"send(a, b)","now":"send(a, c)"`)
  expect json.decode<findings.Match>(json.encode(found)) == found
}

test "lines inserted around an edited line don't change its surroundings" {
  before = "open / f(a, b) !r /  / close"
  expect outcome(before, "open / this !r /  / f(a, c) !r / that /  / close")
    == "new 2, 2->4 surroundings"
}

test "a line can be edited in a block that moved, in a text that was renamed" {
  baseline = marked("open / f(a, b) !r / 1 / 2 / 3")
  report = findings.compare(baseline, marked_texts([("b", "1 / 2 / 3 / open / f(a, c) !r")]))
  expect summary(report) == "renamed a->b, 2->b:5 surroundings"
  expect report.persisting[0].evidence is :surroundings(edited)
    and edited.line_above == 4
    and edited.line_below is none
}

test "the landmark below is enough too" {
  expect outcome("f(a, b) !r / close / 1 / 2", "1 / 2 / f(a, c) !r / close") == "1->3 surroundings"
}

test "the most alike of several edited lines is the one that persists" {
  expect outcome("f(a, b, c) !r", "f(a, x, y) !r / f(a, b, z) !r") == "new 1, 1->2 surroundings"
  expect outcome("f(a, x, y) !r / f(a, b, z) !r", "f(a, b, c) !r") == "2->1 surroundings, fixed 1"
}

test "the message says which of an edited line's warnings is new" {
  current = marked("{each("other", "open")} / 1 / 2 / open / wait(x, 7, 30) !magic:7 !magic:30")
  report = findings.compare(marked("open / wait(x, 7) !magic:7 / 1 / 2"), current)
  expect report.new.map(warning => warning.message) == ["30"]
}

test "it counts for more than the column, which the edit shifts" {
  at = Warning { path: "a", line: 1, column: 9, rule: "magic", message: "30" }
  added = Warning { ..at, message: "7" }
  baseline = Snapshot { ..marked("wait(x, 30)"), warnings: [at] }
  current = Snapshot { ..marked("wait(x, 7, 30)"), warnings: [added, Warning { ..at, column: 12 }] }
  expect findings.compare(baseline, current).new == [added]
}

test "either of two identical lines can be the edited one" {
  expect outcome("f(a, b) !r / f(a, b)", "f(a, c) !r / f(a, b)") == "1->1 surroundings"
  expect outcome("f(a, b) / f(a, b) !r", "f(a, b) / f(a, c) !r") == "2->2 surroundings"
}

test "content is stronger evidence than surroundings" {
  expect outcome("f(a, b) !r / 1 / 2", "f(a, c) !r / 1 / 2 / f(a, b) !r") == "new 1, 1->4 content"
}

test "a different line in the same place is new, unless the caller allows it" {
  (baseline, current) = (marked("open / f(a) !r / close"), marked("open / g(b) !r / close"))
  expect summary(findings.compare(baseline, current)) == "new 2, fixed 2"
  expect summary(findings.compare(baseline, current, Options { min_line_likeness: 0 }))
    == "2->2 surroundings"
}

test "a warning about something else in the same place is new" {
  expect outcome("import os !unused:os", "import sys !unused:sys") == "new 1, fixed 1"
  expect outcome("f(a, b) !r", "f(a, c) !s") == "new 1, fixed 1"
}

// The warned line is edited and a line is inserted above it, while its message changes.
fn outcome_of_messages(was: Str, now: Str) -> Text {
  outcome("top / call(a, b) !r:{was} / end", "added / top / call(a, c) !r:{now} / end")
}

test "a number in a message may change, even if it touches a unit or a character outside ASCII" {
  expect outcome_of_messages("第1行已定义", "第2行已定义") == "2->3 surroundings"
  expect outcome_of_messages("‘88’", "‘91’") == "2->3 surroundings"
  expect outcome_of_messages("88ms", "120ms") == "2->3 surroundings"
}

test "digits that follow an ASCII letter or an underscore may not" {
  expect outcome_of_messages("x1 is unused", "x2 is unused") == "new 3, fixed 2"
  expect outcome_of_messages("x_1", "x_2") == "new 3, fixed 2"
  expect outcome_of_messages("x11", "x12") == "new 3, fixed 2"
}

test "a number sign isn't a number" {
  expect outcome_of_messages("unexpected '1'", "unexpected '#'") == "new 3, fixed 2"
  expect outcome_of_messages("unexpected ‘1’", "unexpected ‘#’") == "new 3, fixed 2"
}

test "a similar line in other surroundings is new" {
  expect outcome("1 / f(a, b) !r / 2 / 3", "1 / 2 / 3 / f(a, c) !r") == "new 4, fixed 2"
}

test "a copy of the only landmark that two lines share doesn't part them" {
  before = "open / f(a, b) !r / 1 / 2 / 3"
  report = findings.compare(marked(before), marked("open / 1 / 2 / 3 / open / f(a, c) !r"))
  expect summary(report) == "2->6 surroundings"
  expect report.persisting[0].evidence is :surroundings(edited)
    and edited.line_above == 5
    and edited.line_below is none

  expect outcome("f(a, b) !r / close / 1 / 2", "1 / 2 / f(a, c) !r / close / close")
    == "1->3 surroundings"
}

test "half of the words are enough, beside a landmark or a copy of one" {
  before = "open / f(a) !r / 1 / 2 / 3"
  top = each("other", "open")
  expect outcome(before, "{top} / 1 / 2 / 3 / open / f(b) !r") == "2->6 surroundings"
  expect outcome(before, "{top} / 1 / 2 / 3 / open / f(b, c) !r") == "new 6, fixed 2"
}

test "a copied line only joins two lines that are on the same side of it" {
  before = "1 / open / f(a, b) !r / 2 / 3 / 4"
  expect outcome(before, "1 / open / 2 / 3 / f(a, c) !r / open / 4") == "new 5, fixed 3"
  expect outcome(before, "1 / open / 2 / open / 3 / f(a, c) !r / 4") == "new 6, fixed 3"
}

test "a line without a word is no landmark, so it neither parts two lines nor joins them" {
  bare = each("}", "", "});")
  expect outcome("open / {bare} / f(a, b) !r / close", "open / f(a, c) !r / {bare} / close")
    == "3->2 surroundings"
  expect outcome("1 / {bare} / f(a, b) !r / 2 / 3", "1 / 2 / {bare} / f(a, c) !r / 3")
    == "new 4, fixed 3"
}

test "a line that's still there wasn't edited into its neighbor" {
  expect outcome("f(a, b) !r", "f(a, b) / f(a, c) !r") == "new 2, fixed 1"
  expect outcome("f(a, b) !r / f(a, c)", "f(a, c) !r") == "new 1, fixed 1"
}

test "nor was a line that moved away" {
  expect outcome("f(a, b) !r / 1 / 2", "f(a, c) !r / 1 / 2 / f(a, b)") == "new 1, fixed 1"
}

// A text with one more line, and the number that one of its other lines then has.
fn with_one_inserted(lines: [Text], line: Size, inserted: Text, at: Size) -> (Snapshot, Int) {
  (
    marked((lines[..at] + [inserted] + lines[at..]).join(" / ")),
    if at < line { line + 1 } else { line },
  )
}

test "an edited line in a moved function isn't taken for a clean one that reads as it did" {
  baseline = marked("def f(): / run(a) /  / def g(): / run(a) !r")
  lines: List<Text> = ["def g():", "run(a, b) !r", "def f():", "run(a)", ""]
  expect summary(findings.compare(baseline, marked(lines.join(" / ")))) == "5->2 surroundings"

  (current, line) = with_one_inserted(lines, 2, each("", "def f():", "def g():"), each(0..6))
  expect summary(findings.compare(baseline, current)) == "5->{line} surroundings"
}

test "nor is it taken for a clean one that read as it does now" {
  baseline = marked("def f(): / run(a, b) /  / def g(): / run(a) !r")
  lines: List<Text> = ["def g():", "run(a, b) !r", "", "def f():", "run(a, b)"]
  (current, line) = with_one_inserted(lines, 2, each("", "def f():", "def g():"), each(0..6))
  expect summary(findings.compare(baseline, current)) == "5->{line} surroundings"
}

test "a line that moved with its function wasn't edited, though it has a twin" {
  baseline = marked("def f(): / run(a) /  / def g(): / run(a) !r")
  lines: List<Text> = ["def g():", "run(a)", "run(a, b) !r", "def f():", "run(a)", ""]
  (current, line) = with_one_inserted(lines, 3, "", each(0..7))
  expect summary(findings.compare(baseline, current)) == "new {line}, fixed 5"
}

test "an edited line in a moved function isn't taken for a warned twin either" {
  baseline = marked("def f(): / run(a) !r /  / def g(): / run(a) !r")
  lines: List<Text> = ["def g():", "run(a, b) !r", "def f():", "run(a) !r", ""]
  (current, line) = with_one_inserted(lines, 2, "", each(0..6))
  expect summary(findings.compare(baseline, current)).starts_with("5->{line} surroundings, 2->")
}
