// The limits in README.md, so that none of them changes unnoticed.
import findings { Options, Snapshot, Warning }
import ../helpers {
  after_runs, edited, marked, marked_texts, night, outcome, quick, stating, summary,
}

test "a fix excuses a warning on an identical line, whatever its message" {
  expect outcome("import a, b !unused:a", "import a, b !unused:b") == "1->1 position"
  expect outcome("1 /  !spaces / 2 /  / 3", "1 /  / 2 /  !spaces / 3") == "2->4 content"
}

test "a shared header can be enough for a rename" {
  current = marked_texts([("b", "license / import db !r / something / else")])
  expect summary(findings.compare(marked("license / import db !r / x / y"), current))
    == "renamed a->b, 2->b:2 position"
}

test "a line of Chinese is one word" {
  expect outcome("今天天气很好，我们去公园 !r", "今天天气很好，我们去学校 !r") == "new 1, fixed 1"
  expect outcome("say(今天天气很好) !r", "say(我们去学校) !r") == "1->1 surroundings"
}

test "a line that moves to another text with too few witnesses looks new" {
  current = marked_texts([("a", "1 / 2 / 3"), ("b", "x !r")])
  expect summary(findings.compare(marked("1 / 2 / 3 / x !r"), current)) == "new b:1, fixed 4"
}

test "a warning that's fixed as its code moves can excuse a like one elsewhere in that text" {
  baseline = marked("1 / 2 / 3 / 4 / 5 / f1 / f2 / f3 / x !r")
  current =
    marked_texts([("a", "1 / 2 / 3 / 4 / 5"), ("b", "f1 / f2 / f3 / mended / g1 / g2 / x !r")])
  expect summary(findings.compare(baseline, current)) == "9->b:7 move with 4"
}

test "a moved line can take its neighbor's place, if enough of its witnesses went there" {
  stays = "1 / 2 / 3 / 4 / 5 / 6 / 7 / 8 / 9"
  (f, g, h) = ("f1 / f2 / f3 / x !r", "g1 / x !r / g2 / g3", "x !r / h1 / h2 / h3")
  baseline = marked("{stays} / {f} / {g} / {h}")
  current = marked_texts([("a", stays), ("b", "{f} / {h}"), ("c", g)])
  expect summary(findings.compare(baseline, current))
    == "new c:2, 15->b:4 move with 6, 13->b:5 move with 5, fixed 18"
}

test "a warning that arrives in a text is paired with a like one that left, which then looks new" {
  (f, g, stays) = ("f1 / f2 / x !r / f3", "g1 / g2 / x !r / g3", "1 / 2 / 3 / 4 / 5")
  baseline = marked_texts([("a", "{stays} / {f}"), ("b", "{stays} / {g}")])
  current = marked_texts([("a", "{stays} / {g}"), ("b", stays), ("c", f)])
  expect summary(findings.compare(baseline, current)) == "new c:3, 8->8 position, fixed b:8"
}

test "a copy of a landmark can give a moved warning to a like one that was reordered in its text" {
  baseline = marked("x !r / 1 / 2 / 3 / 4 / k / g1 / g2 / x !r / g3")
  (kept, block) = ("1 / 2 / 3 / 4 / x !r / k", "g1 / g2 / x !r / g3")
  expect summary(findings.compare(baseline, marked_texts([("a", kept), ("b", block)])))
    == "1->5 content, 9->b:3 move with 3"
  expect summary(findings.compare(baseline, marked_texts([("a", "k / {kept}"), ("b", block)])))
    == "new b:3, 9->6 position, fixed 1"
}

test "a text that doesn't hold its path can lose it to one that's merged into it" {
  baseline = marked_texts([("a", "p !r / q / r"), ("b", "open / f(a, b) !r / close")])
  edited = "open / f(a, c) !r / close"
  expect findings.compare(baseline, marked_texts([("b", edited)])).new == []

  merged = marked_texts([("b", "{edited} / p !r / q / r")])
  expect summary(findings.compare(baseline, merged))
    == "renamed a->b, new b:2, 1->b:4 position, fixed b:2"
}

test "lines that are put back under a renamed text's old path can make rule 7 keep it there" {
  text = "h1 / h2 / h3 / x !r / y !r"
  (stub, padded) = ("x !r", "h1 / h2 / x !r")
  expect findings.compare(marked(text), marked_texts([("a", stub), ("b", text)])).renames().has("a")
  expect summary(findings.compare(marked(text), marked_texts([("a", padded), ("b", text)])))
    == "new b:4, new b:5, 4->3 position, fixed 5"
}

test "a text that's mostly rewritten can lose its path to a smaller one with more lines there" {
  baseline = marked_texts([("a", "p !r / q / r / s / t"), ("small", "import x / import y")])
  current = marked("import x / import y / p !r / 1 / 2 / 3")
  expect summary(findings.compare(baseline, current)) == "renamed small->a, new 3, fixed 1"
  expect summary(findings.compare(baseline, current, stating([("a", "a")]))) == "1->3 position"
}

test "any two lines without a word are alike" {
  options = Options { min_line_likeness: 100 }
  expect summary(findings.compare(marked("} !r"), marked("]); !r"), options)) == "1->1 surroundings"
}

test "a detected rename needs a shared line, even at a likeness of 0" {
  options = Options { min_text_likeness: 0 }
  expect findings.compare(marked("p !r"), marked_texts([("b", "q !r")]), options)
    .renames()
    .is_empty()
}

test "a copied landmark can let a line that's still there excuse an alike one" {
  before = "open / f(a, b) !r / k / close / f(a, b)"
  expect outcome(before, "open / f(a, b) / k / f(a, c) !r / close") == "new 4, fixed 2"
  expect outcome(before, "open / f(a, b) / k / f(a, c) !r / close / k") == "2->4 surroundings"
}

// The rest are the limits of a quick run, which skips the rule s.

test "an inserted line that's more alike takes the warning from an edited one" {
  expect quick(marked("f(a b) !s"), marked("f(a c) / f(a b d)")).refreshed()
    == edited(marked("f(a c) / f(a b d) !s"))
}

test "a like line that arrives takes the warning from one that moved away" {
  stays = "1 / 2 / 3 / 4 / 5 / 6 / 7 / 8"
  current = marked_texts([("a", "x / {stays}"), ("b", "f1 / f2 / x / f3")])
  expect quick(marked("{stays} / f1 / f2 / x !s / f3"), current).refreshed().warnings
    == [Warning { path: "a", line: 1, rule: "s" }]
}

test "a rename that isn't stated can't be followed to a text that's only listed" {
  expect summary(quick(marked("one / two !s"), Snapshot { other_paths: Set.of(["b"]) }))
    == "fixed 2"
}

test "a warning can be kept on a neighbor's edited line, and then looks new on its own" {
  baseline = after_runs("top / log(user) / log(token) !s / end", [
    marked("top / log(account) / log(secret) / end"),
  ])
  expect night(baseline, "top / log(account) / log(secret) !s / end") == "new 3, fixed 2"
}

test "a skipped warning is dropped if its edited line reads like one that's deleted elsewhere" {
  baseline = marked("def f(): / run(a) !s / def g(): / run(a, b) / def h(): / run(a, b)")
  expect summary(quick(baseline, marked("def f(): / run(a, b) / def g(): / run(a, b)")))
    == "fixed 2"
}

test "a skipped warning can leave its edited text for an exact copy, with the other rules' warnings" {
  baseline = marked("h1 / h2 / h3 / x !q / y !s")
  current = marked_texts([("a", "h1 / h2 / h3 / z / y"), ("b", "h1 / h2 / h3 / x !q / y")])
  report = quick(baseline, current)
  expect report.new == [] and report.refreshed().warnings.map(warning => warning.path) == ["b", "b"]
}
