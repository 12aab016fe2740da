import findings { Options, Snapshot }
import ./helpers { marked, marked_texts, summary }

const body = "one\ntwo !r\nthree\nfour"

// The renames and then the groups, as in "a->b: 2->2 position".
fn followed(baseline: Snapshot, current: Snapshot, options: Options = Options {}) -> Text {
  report = findings.compare(baseline, current, options)
  "{report.renames().map((from, to) => "{from}->{to}").join(" ")}: {summary(report)}"
}

fn stating(renames: [(Text, Text)]) -> Options { Options { renames: Map.of_pairs(renames) } }

test "a renamed text is found by its lines, and refreshed under its new path" {
  current = marked_texts([("b", "zero\none\ntwo !r\n3\n4")])
  expect followed(marked(body), current) == "a->b: 2->3 position"
  expect findings.compare(marked(body), current).refreshed() == current
}

test "a rename is found however many lines were inserted" {
  inserted = List.filled_by(500, n => "inserted {n}\n").join("")
  expect followed(marked(body), marked_texts([("b", inserted + body)])) == "a->b: 2->502 position"
}

test "a text that shares too little isn't a rename, unless the caller says so" {
  current = marked_texts([("b", "1\ntwo !r\n3\n4")])
  expect followed(marked(body), current) == ": new 2, fixed 2"
  expect followed(marked(body), current, stating([("a", "b")])) == "a->b: 2->2 position"
  expect followed(marked(body), current, Options { min_text_likeness: 25 }) == "a->b: 2->2 position"
}

test "brackets and blank lines don't make two texts alike" {
  current = marked_texts([("b", "\{ !r\n\nother\n}")])
  expect followed(marked("\{ !r\n\nthis\n}"), current) == ": new 1, fixed 1"
}

test "a text without a word is still found after lines were inserted" {
  current = marked_texts([("b", "inserted\n} !r")])
  expect followed(marked("\n\n} !r"), current) == "a->b: 3->2 position"
}

test "an empty text is only taken for another empty one" {
  expect followed(marked(""), marked_texts([("b", "one"), ("c", "")])) == "a->c: "
  expect followed(marked(""), marked_texts([("b", "one")])) == ": "
}

test "a copy's warnings are new" {
  both = marked_texts([("a", body), ("copy", body)])
  expect followed(marked(body), both) == ": new 2, 2->2 position"

  renamed_twice = marked_texts([("b", body + "\nfive"), ("c", body)])
  expect followed(marked(body), renamed_twice) == "a->c: new 2, 2->2 position"
}

test "a text is followed when its old path is reused" {
  current = marked_texts([("a", "import b"), ("b", body)])
  expect followed(marked(body), current) == "a->b: 2->2 position"
}

test "two texts can swap paths" {
  baseline = marked_texts([("a", body), ("b", "other !r")])
  current = marked_texts([("b", body), ("a", "other !r")])
  expected = "a->b b->a: 1->1 position, 2->2 position"
  expect followed(baseline, current) == expected
  expect followed(baseline, current, stating([("a", "b"), ("b", "a")])) == expected
}

test "a text that's mostly rewritten in place keeps its warnings" {
  expect followed(marked(body), marked("1\ntwo !r\n3\n4")) == ": 2->2 position"
}

test "identical texts in a moved folder are told apart by their paths" {
  text = each(body, " !r")
  baseline = marked_texts([("src/x/init", text), ("src/y/init", text)])
  current = marked_texts([("a/y/init", text), ("b/x/init", text)])
  expect followed(baseline, current).starts_with("src/x/init->b/x/init src/y/init->a/y/init:")
}

test "a text that was there all along doesn't inherit a deleted one's warnings" {
  twins = marked_texts([("a", body), ("b", body.replace(" !r", ""))])
  refreshed = findings.compare(twins, twins).refreshed()
  expect followed(twins, marked_texts([("b", body)])) == ": new 2, fixed 2"
  expect followed(refreshed, marked_texts([("b", body)])) == ": new 2, fixed 2"
}

test "a text can be followed to the path of one without warnings, once that was renamed away" {
  baseline = Snapshot { ..marked(body), other_paths: Set.of(["b"]) }
  current = marked_texts([("b", body), ("c", "clean")])
  expect followed(baseline, current, stating([("b", "c")])) == "a->b: 2->2 position"
  expect followed(baseline, current) == ": new 2, fixed 2"
}

test "a text that's still there without warnings isn't taken for renamed" {
  current = Snapshot { ..marked_texts([("b", body)]), other_paths: Set.of(["a"]) }
  expect followed(marked(body), current) == ": new 2, fixed 2"
}

test "a stated rename replaces the text that had its path" {
  baseline = marked_texts([("a", body), ("b", body)])
  expect followed(baseline, marked_texts([("b", body)]), stating([("a", "b")]))
    == "a->b: 2->2 position, fixed 2"
}

test "a stated rename of a text that wasn't given changes nothing" {
  expect followed(marked(body), marked(body), stating([("x", "y")])) == ": 2->2 position"
}

test "two renames to one path are refused" {
  options = stating([("a", "c"), ("b", "c")])
  expect findings.compare(marked(body), marked(body), options) fails :renamed_twice("c")
}
