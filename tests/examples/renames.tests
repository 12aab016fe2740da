import findings { Options, Snapshot, Warning }
import ../helpers { marked, marked_texts, moves_off, stating, summary }

const body = "one / two !r / three / four"

test "a renamed text is found by its lines, and refreshed under its new path" {
  current = marked_texts([("b", "zero / one / two !r / 3 / 4")])
  expect summary(findings.compare(marked(body), current)) == "renamed a->b, 2->b:3 position"
  expect findings.compare(marked(body), current).refreshed() == current
}

test "a rename is found however many lines were inserted" {
  inserted = List.filled_by(500, n => "inserted {n} / ").join("")
  expect summary(findings.compare(marked(body), marked_texts([("b", inserted + body)])))
    == "renamed a->b, 2->b:502 position"
}

test "a text that shares too little isn't a rename, unless the caller says so" {
  current = marked_texts([("b", "1 / two !r / 3 / 4")])
  expect summary(findings.compare(marked(body), current)) == "new b:2, fixed 2"
  expect summary(findings.compare(marked(body), current, stating([("a", "b")])))
    == "renamed a->b, 2->b:2 position"
  expect summary(findings.compare(marked(body), current, Options { min_text_likeness: 25 }))
    == "renamed a->b, 2->b:2 position"
}

test "brackets and blank lines don't make two texts alike" {
  current = marked_texts([("b", "\{ !r /  / other / }")])
  expect summary(findings.compare(marked("\{ !r /  / this / }"), current)) == "new b:1, fixed 1"
}

test "a text without a word is still found after lines without one were inserted" {
  current = marked_texts([("b", "] / } !r")])
  expect summary(findings.compare(marked(" /  / } !r"), current)) == "renamed a->b, 3->b:2 position"
}

test "an empty text is only taken for another empty one" {
  baseline = Snapshot { texts: Map.of_pairs([("a", "")]) }
  var current = marked_texts([("b", "one")])
  expect summary(findings.compare(baseline, current)) == ""

  current.texts["c"] = ""
  expect summary(findings.compare(baseline, current)) == "renamed a->c"
}

test "a copy's warnings are new" {
  both = marked_texts([("a", body), ("copy", body)])
  expect summary(findings.compare(marked(body), both)) == "new copy:2, 2->2 position"

  renamed_twice = marked_texts([("b", body + " / five"), ("c", body)])
  expect summary(findings.compare(marked(body), renamed_twice))
    == "renamed a->c, new b:2, 2->c:2 position"
}

test "a text is followed when its old path is reused" {
  current = marked_texts([("a", "import b"), ("b", body)])
  expect summary(findings.compare(marked(body), current)) == "renamed a->b, 2->b:2 position"
}

test "two texts can swap paths" {
  baseline = marked_texts([("a", body), ("b", "other !r")])
  current = marked_texts([("b", body), ("a", "other !r")])
  expected = "renamed a->b, renamed b->a, b:1->1 position, 2->b:2 position"
  expect summary(findings.compare(baseline, current)) == expected
  expect summary(findings.compare(baseline, current, stating([("a", "b"), ("b", "a")]))) == expected
}

// Any two of these texts share most of their lines.
fn step(name: Str, mark: Str = " !r") -> Text { "license / import db / up / {name}{mark}" }

test "texts that are much alike can swap paths" {
  baseline = marked_texts([("a", step("x")), ("b", step("y", each(" !r", "")))])
  current = Snapshot {
    warnings: baseline.warnings.map(w => Warning {
      ..w,
      path: if w.path == "a" { "b" } else { "a" },
    }),
    texts: Map.of_pairs([("a", baseline.texts["b"]), ("b", baseline.texts["a"])]),
  }

  from_b = if baseline.warnings.size == 2 { "b:4->4 position, " } else { "" }
  expect summary(findings.compare(baseline, current))
    == "renamed a->b, renamed b->a, {from_b}4->b:4 position"
  expect findings.compare(baseline, current).new == []
}

test "texts that are much alike can each move up by one, to make room for another" {
  baseline = marked_texts([("1", step("x")), ("2", step("y"))])
  current = marked_texts([("1", step("fresh")), ("2", "new / " + step("x")), ("3", step("y"))])
  expect summary(findings.compare(baseline, current))
    == "renamed 1->2, renamed 2->3, new 1:4, 1:4->2:5 position, 2:4->3:4 position"
}

test "a text that's pushed from its path by one that shares a warning needs its rename stated" {
  baseline = marked_texts([("a", "one / x !r / four"), ("b", "two / x !r"), ("c", "two / three")])
  current = marked_texts([("b", "one / x !r / four"), ("c", "two / x !r"), ("d", "two / three")])
  expect summary(findings.compare(baseline, current))
    == "renamed c->d, new c:2, b:2->b:2 position, fixed 2"
  expect summary(
    findings.compare(baseline, current, each(stating([("a", "b")]), stating([("b", "c")])))
  ) == "renamed a->b, renamed b->c, renamed c->d, 2->b:2 position, b:2->c:2 position"
}

test "a text that's copied and then edited stays, if it keeps its warnings" {
  current = marked_texts([("a", "1 / two !r / three / four"), ("copy", body)])
  listed = Snapshot { ..marked(body), other_paths: Set.of(["a"]) }
  expect summary(findings.compare(each(marked(body), listed), current))
    == "new copy:2, 2->2 position"

  bracketed = body + " / }"
  expect summary(
    findings.compare(marked(bracketed), marked_texts([("a", body), ("dir/a", bracketed)]))
  ) == "new dir/a:2, 2->2 position"
}

test "it also stays if its only warning is on the whole text, and it keeps that" {
  whole = Warning { path: "a", line: 0, rule: "r" }
  baseline = Snapshot { ..marked("p / q / r"), warnings: [whole] }
  current = Snapshot {
    ..marked_texts([("a", "p / q"), ("copy", "p / q / r")]),
    warnings: [whole, Warning { ..whole, path: "copy" }],
  }

  expect summary(findings.compare(baseline, current)) == "new copy:0, 0->0 position"
}

test "a text that loses a warning only leaves for a copy that has all its lines" {
  mended = "one / three"
  expect summary(
    findings.compare(marked(body), marked_texts([("a", mended), ("b", "one / two !r / three")]))
  ) == "new b:2, fixed 2"
  expect summary(findings.compare(marked(body), marked_texts([("a", mended), ("b", body)])))
    == "renamed a->b, 2->b:2 position"
}

test "a text that has all its lines stays, even if its warnings are only in a copy" {
  current = marked_texts([("a", "zero / " + body.replace(" !r", "")), ("copy", body)])
  expect summary(findings.compare(marked(body), current)) == "new copy:2, fixed 2"
}

test "an edited text stays when a larger one without warnings is merged into it" {
  baseline = marked_texts([("a", body), ("b", "1 / 2 / 3 / 4 / 5")])
  expect summary(findings.compare(baseline, marked("1 / 2 / 3 / 4 / 5 / two !r / three")))
    == "2->6 position"
}

test "an edited text keeps its warnings when another is merged into it" {
  baseline = marked_texts([("a", "p !r / q / r / s / t"), ("b", "import a / u !r / v !r / w !r")])
  current = marked_texts([("b", "u !r / v !r / w !r / p !r / q / r / s / t")])
  expect summary(findings.compare(baseline, current))
    == "b:2->b:1 position, b:3->b:2 position, b:4->b:3 position, 1->b:4 move with 5"
  expect findings.compare(baseline, current).persisting[3].evidence is :move(_, 5)
  expect summary(findings.compare(baseline, current, moves_off))
    == "new b:4, b:2->b:1 position, b:3->b:2 position, b:4->b:3 position, fixed 1"
}

test "two edited texts keep their warnings when one is copied into the other" {
  baseline = marked_texts([("a", "p !r / q / r / s / t"), ("b", "import a / u !r / v !r / w !r")])
  current = marked_texts([
    ("a", "p !r / q / r / s / t2"),
    ("b", "u !r / v !r / w !r / p !r / q / r / s / t"),
  ])
  expect summary(findings.compare(baseline, current))
    == "new b:4, 1->1 position, b:2->b:1 position, b:3->b:2 position, b:4->b:3 position"
}

test "a text that's copied and then mended keeps its other warnings, unless a rename is stated" {
  baseline = marked("p !r / q !r / r / s !r / t")
  current = marked_texts([("a", "q !r / r / s !r / t"), ("copy", "p !r / q !r / r / s !r / t")])
  expect summary(findings.compare(baseline, current))
    == "new copy:1, new copy:2, new copy:4, 2->1 position, 4->3 position, fixed 1"
  expect summary(findings.compare(baseline, current, stating([("a", "copy")])))
    == "renamed a->copy, new 1, new 3, 1->copy:1 position, 2->copy:2 position, 4->copy:4 position"
}

test "a text that leaves only its header behind is followed" {
  baseline = marked("h1 / h2 / h3 / x !r / y !r")
  current = marked_texts([("a", "h1 / h2 / h3 / import b"), ("b", "h1 / h2 / h3 / x !r / y !r")])
  expect summary(findings.compare(baseline, current))
    == "renamed a->b, 4->b:4 position, 5->b:5 position"
}

test "a text needs enough of its lines as well as a warning, to stay" {
  baseline = marked("p !r / q / r / s !r")
  current = marked_texts([("a", "p !r / q"), ("b", "p !r / q / r / s !r")])
  expect summary(findings.compare(baseline, current)) == "new b:1, new b:4, 1->1 position, fixed 4"
  expect summary(findings.compare(baseline, current, Options { min_text_likeness: 51 }))
    == "renamed a->b, new 1, 1->b:1 position, 4->b:4 position"
}

// The text a is copied to b, and loses its last line. Each version of a gets one more warning.
fn renames_after_copying(before: Warning, after: Warning) -> Map<Text, Text> {
  var baseline = marked("h1 /  / h2 / x !r !r")
  var current = marked_texts([("a", "  h1 /  / h2"), ("b", "h1 /  / h2 / x !r !r")])
  baseline.warnings.push(before)
  current.warnings.push(after)
  findings.compare(baseline, current).renames()
}

test "the warning has to be from the same rule, on a line that reads the same" {
  before = Warning { path: "a", line: each(1, 2), rule: "r" }
  expect renames_after_copying(before, Warning { ..before, column: 3, message: "m" }).is_empty()
  expect renames_after_copying(before, Warning { ..before, rule: "s" }).has("a")
  expect renames_after_copying(before, Warning { ..before, line: 3 }).has("a")
}

test "a warning on the whole text or on its end doesn't keep it in place" {
  whole = Warning { path: "a", line: 0, rule: "r" }
  expect renames_after_copying(whole, whole).has("a")
  expect renames_after_copying(Warning { ..whole, line: 5 }, Warning { ..whole, line: 4 }).has("a")
}

test "a small text with a warning doesn't take the path of an edited one that always had it" {
  baseline = marked_texts([("a", body), ("b", "two !r")])
  expect summary(findings.compare(baseline, marked("one / two !r / three")))
    == "2->2 position, fixed b:1"
}

test "a deleted text doesn't take the path of an edited one that has as many lines there" {
  baseline = marked_texts([
    ("conf", "import os !u / HOST = 'a' / print('x', HOST) !p"),
    ("old", each("", "import os", "import os !u")),
  ])

  current = marked_texts([("conf", `import os !u /  / HOST = "a" / print("x", HOST) !p`)])
  report = findings.compare(baseline, current)
  expect report.renames().is_empty() and report.new == []
  expect report.persisting.map(found => found.before) == baseline.warnings[..2]
}

test "one that has more lines there does" {
  baseline = marked_texts([("a", "h / x1 / x2 !r"), ("b", "h / y1 / y2 / y3")])
  expect summary(findings.compare(baseline, marked_texts([("b", "h / x1 / x2 !r")])))
    == "renamed a->b, 3->b:3 position"
}

test "a text without a word isn't taken for a new one that has its blank line" {
  whole = Warning { path: "init", line: 0, rule: "r" }
  baseline = Snapshot { ..marked_texts([("init", "")]), warnings: [whole] }
  current = Snapshot {
    ..marked_texts([("init", "VERSION = 1"), ("tool", "import os /  / run()")]),
    warnings: [whole, Warning { ..whole, path: "tool" }],
  }

  expect summary(findings.compare(baseline, current)) == "new tool:0, init:0->init:0 position"
}

test "if it's renamed and gains a word, that has to be stated" {
  baseline = marked("\{ !r / }")
  expect summary(findings.compare(baseline, marked_texts([("b", "\{ !r / }")])))
    == "renamed a->b, 1->b:1 position"

  filled = marked_texts([("b", "\{ !r / x / }")])
  expect summary(findings.compare(baseline, filled)) == "new b:1, fixed 1"
  expect summary(findings.compare(baseline, filled, stating([("a", "b")])))
    == "renamed a->b, 1->b:1 position"
}

test "renamed texts with the same distinct lines are told apart by their warnings" {
  baseline = marked_texts([("a", "x !r / x !r"), ("b", "x !r")])
  current = marked_texts([("c", "x !r"), ("d", "x !r / x !r")])
  expect summary(findings.compare(baseline, current))
    == "renamed a->d, renamed b->c, b:1->c:1 position, 1->d:1 position, 2->d:2 position"
}

test "that goes by the rule too, and counts a warning at a text's end" {
  line = each(1, 2)
  texts: List<(Text, Text)> = [("a", "x"), ("b", "x"), ("c", "x"), ("d", "x")]
  baseline = Snapshot {
    warnings: [Warning { path: "a", line, rule: "r" }, Warning { path: "b", line, rule: "s" }],
    texts: Map.of_pairs(texts[..2]),
  }

  current = Snapshot {
    warnings: [Warning { path: "c", line, rule: "s" }, Warning { path: "d", line, rule: "r" }],
    texts: Map.of_pairs(texts[2..]),
  }

  expect summary(findings.compare(baseline, current)).starts_with("renamed a->d, renamed b->c, b:")
}

test "a text without a word doesn't take the place of a renamed one that has its brackets" {
  baseline = marked_texts([("a", " / }"), ("b", "x !r /  / }")])
  expect summary(findings.compare(baseline, marked_texts([("dir/a", "x !r /  / }")])))
    == "renamed b->dir/a, b:1->dir/a:1 position"
}

test "a deleted text doesn't take a renamed one's place, however many others it resembles" {
  header = "1 / 2 / 3 / 4 / 5 / 6 / 7 / 8 / 9"
  (a, b, c) = ("{header} / u / v / w / x / y / z", "{header} / u / v / w / x", "{header} / u / v")
  (a_text, b_text, c_text) = ("{a} / own a", "{b} / own b", "{c} / own c")
  d_text = "{header} / own d !r"
  baseline = marked_texts([("a", a_text), ("b", b_text), ("c", c_text), ("d", d_text), ("gone", a)])
  current = marked_texts([("a2", a_text), ("b2", b_text), ("c2", c_text), ("d2", d_text)])
  expect summary(findings.compare(baseline, current))
    == "renamed a->a2, renamed b->b2, renamed c->c2, renamed d->d2, d:10->d2:10 position"
}

test "a text that's mostly rewritten in place keeps its warnings" {
  expect summary(findings.compare(marked(body), marked("1 / two !r / 3 / 4"))) == "2->2 position"
}

test "identical texts in a moved folder are told apart by their paths" {
  text = each(body, " !r")
  baseline = marked_texts([("src/x/init", text), ("src/y/init", text)])
  current = marked_texts([("a/y/init", text), ("b/x/init", text)])
  expect summary(findings.compare(baseline, current))
    .starts_with("renamed src/x/init->b/x/init, renamed src/y/init->a/y/init, src/y/init:")
}

test "a text that was there all along isn't taken for a deleted one" {
  twins = marked_texts([("a", body), ("b", body.replace(" !r", ""))])
  refreshed = findings.compare(twins, twins).refreshed()
  expect summary(findings.compare(twins, marked_texts([("b", body)]))) == "new b:2, fixed 2"
  expect summary(findings.compare(refreshed, marked_texts([("b", body)]), moves_off))
    == "new b:2, fixed 2"

  // A refreshed baseline doesn't say that b had these lines already.
  expect summary(findings.compare(refreshed, marked_texts([("b", body)]))) == "2->b:2 move with 4"
}

test "a text can be followed to the path of one without warnings, once that was renamed away" {
  baseline = Snapshot { ..marked(body), other_paths: Set.of(["b"]) }
  current = marked_texts([("b", body), ("c", "clean")])
  expect summary(findings.compare(baseline, current, stating([("b", "c")])))
    == "renamed a->b, 2->b:2 position"
  expect summary(findings.compare(baseline, current)) == "2->b:2 move with 4"
  expect summary(findings.compare(baseline, current, moves_off)) == "new b:2, fixed 2"
}

test "a text that's still there without warnings isn't taken for renamed" {
  current = Snapshot { ..marked_texts([("b", body)]), other_paths: Set.of(["a"]) }
  expect summary(findings.compare(marked(body), current)) == "new b:2, fixed 2"
}

test "a stated rename replaces the text that had its path" {
  baseline = marked_texts([("a", body), ("b", body)])
  expect summary(findings.compare(baseline, marked_texts([("b", body)]), stating([("a", "b")])))
    == "renamed a->b, 2->b:2 position, fixed b:2"
}

test "a stated rename of a text that wasn't given changes nothing" {
  expect summary(findings.compare(marked(body), marked(body), stating([("x", "y")])))
    == "2->2 position"
}

test "a rename that's stated again after a refresh is ignored" {
  options = stating([("a", "b")])
  current = marked_texts([("b", "p !r / q / r / s / t")])
  refreshed = findings.compare(marked("p !r / q / r / s / t"), current, options).refreshed()
  expect refreshed == current
  expect summary(findings.compare(refreshed, current, options)) == "b:1->b:1 position"
}

test "an ignored rename doesn't hide another to the same path" {
  baseline = marked_texts([("b", "p !r / q / r / s / t")])
  current = marked_texts([("c", "p !r / q / r / s / t")])
  expect summary(findings.compare(baseline, current, stating([("a", "c")])))
    == "renamed b->c, b:1->c:1 position"
}

test "a clean text overwrites another, if the baseline lists it" {
  current = marked_texts([("b", "p !r / q / r / s / t")])
  baseline = Snapshot { ..current, other_paths: Set.of(["a"]) }
  options = stating([("a", "b")])
  expect summary(findings.compare(baseline, current, Options {
    ..options,
    min_moved_witnesses: none,
  })) == "new b:1, fixed b:1"

  expect summary(findings.compare(baseline, current, options)) == "b:1->b:1 move with 5"
  expect findings.compare(baseline, current, options).persisting[0].evidence is :move(_, 5)
}

test "a rename that's stated in steps counts as one" {
  options = stating([("a", "b"), ("b", "c"), ("c", "d")])
  expect summary(
    findings.compare(marked("x !r / p / q"), marked_texts([("d", "x !r / z")]), options)
  ) == "renamed a->d, 1->d:1 position"
}

test "a text that's renamed and renamed back stays" {
  text = marked("x !r / p")
  expect summary(findings.compare(text, text, stating([("a", "b"), ("b", "a")]))) == "1->1 position"
}

test "a listed text overwrites another in steps too" {
  current = marked_texts([("c", "x !r")])
  baseline = Snapshot { ..current, other_paths: Set.of(["a"]) }
  expect summary(findings.compare(baseline, current, stating([("a", "b"), ("b", "c")])))
    == "new c:1, fixed c:1"
}

test "two renames aren't steps if a snapshot has the path between them" {
  options = stating([("a", "b"), ("b", "c")])
  baseline = marked_texts([("a", "x !r"), ("b", "y !r")])
  expect summary(findings.compare(baseline, marked_texts([("b", "x !r"), ("c", "y !r")]), options))
    == "renamed a->b, renamed b->c, 1->b:1 position, b:1->c:1 position"

  (before, after) = (marked("x !r"), marked_texts([("c", "x !r")]))
  listed = Set<Text>.of(["b"])
  expect summary(findings.compare(Snapshot { ..before, other_paths: listed }, after, options))
    == "new c:1, fixed 1"
  expect summary(findings.compare(before, Snapshot { ..after, other_paths: listed }, options))
    == "renamed a->b, new c:1, fixed 1"
}

test "renames that go round among paths that no snapshot has are ignored" {
  options = stating([("x", "y"), ("y", "x"), ("z", "z")])
  expect summary(findings.compare(marked(body), marked(body), options)) == "2->2 position"
}

test "steps that pass through one path twice are refused" {
  options = stating([("a", "x"), ("x", "y"), ("y", "x")])
  expect findings.compare(marked(body), marked(body), options) fails :renamed_twice("x")
}

test "two renames to one path are refused" {
  options = stating([("a", "c"), ("b", "c")])
  expect findings.compare(marked(body), marked(body), options) fails :renamed_twice("c")
}

test "that goes for renames that would be ignored too" {
  options = stating([("x", "c"), (each("a", "y"), "c")])
  expect findings.compare(marked(body), marked(body), options) fails :renamed_twice("c")
}
