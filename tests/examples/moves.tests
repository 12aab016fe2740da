import findings { Evidence, Move, Options, Snapshot, Warning }
import json
import ../helpers { marked, marked_texts, moves_off, summary }

// Six lines are enough to keep a text under its path.
const top = "h1 / h2 / h3 / h4 / h5 / h6"

fn needing(witnesses: findings.WitnessCount) -> Options {
  Options { min_moved_witnesses: witnesses }
}

fn whole() -> Snapshot { marked("{top} / f1 / f2 !r / f3") }

fn split(a: Str = top, b: Str = "f1 / f2 !r / f3") -> Snapshot {
  marked_texts([("a", a), ("b", b)])
}

fn saying(take snapshot: Snapshot, messages: [Text]) -> Snapshot {
  for at, message in messages { snapshot.warnings[at].message = message }
  snapshot
}

test "a warning follows the part of its text that's split off, and is refreshed there" {
  expect summary(findings.compare(whole(), split())) == "8->b:2 move with 3"
  report = findings.compare(whole(), split())
  expect report.renames().is_empty()
  expect report.moves() == [Move { old_path: "a", path: "b", warnings: 1 }]
  expect report.refreshed()
    == Snapshot { ..marked_texts([("b", "f1 / f2 !r / f3")]), other_paths: Set.of(["a"]) }
  expect summary(findings.compare(report.refreshed(), split())) == "b:2->b:2 position"
}

test "lines may be inserted in moved code" {
  expect summary(findings.compare(whole(), split(b: "x / f1 / y / f2 !r / z / f3")))
    == "8->b:4 move with 3"
}

test "the caller may ask for more witnesses, or switch moves off" {
  expect summary(findings.compare(whole(), split(), each(needing(4), moves_off)))
    == "new b:2, fixed 8"
}

test "a move's evidence quotes the line as it's now written, and prints and saves" {
  [found] =
    findings.compare(whole(), split(b: "f1 /   f2 !r / f3")).persisting else panic("no match")
  expect found.evidence == :move(Frozen.of("  f2"), 3)
  expect "{found.evidence}" == "a line that moved from another text, with 3 witnesses"
  expect "{Evidence.move(Frozen.of("x"), 1)}".ends_with("with 1 witness")
  expect json.encode(found.evidence) == `{"move":["  f2",3]}`
  expect json.decode<findings.Match>(json.encode(found)) == found
}

test "a witness that's still in its text hasn't moved" {
  expect summary(findings.compare(whole(), split(a: each("{top} / f1 / f2 / f3", "{top} / f1"))))
    == "new b:2, fixed 8"
}

test "nothing has left a text whose contents weren't given" {
  current = Snapshot { ..marked_texts([("b", "f1 / f2 !r / f3")]), other_paths: Set.of(["a"]) }
  expect summary(findings.compare(whole(), current)) == "new b:2, fixed 8"
}

test "a witness has to be on the same side" {
  expect summary(findings.compare(whole(), split(b: "f3 / f2 !r / f1"))) == "new b:2, fixed 8"
  expect summary(findings.compare(whole(), split(b: "f3 / f1 / f2 !r / f3 / f1")))
    == "8->b:3 move with 3"
}

test "a line that's both moved and edited looks new" {
  expect summary(findings.compare(whole(), split(b: "f1 / f2 x !r / f3"), needing(each(1, 3))))
    == "new b:2, fixed 8"
}

test "a move keeps its rule, and its message apart from numbers" {
  expect summary(
    findings.compare(saying(whole(), ["x is unused"]), saying(split(), ["y is unused"]))
  ) == "new b:2, fixed 8"
  expect summary(findings.compare(saying(whole(), ["88 > 79"]), saying(split(), ["92 > 79"])))
    == "8->b:2 move with 3"
  expect summary(findings.compare(whole(), split(b: "f1 / f2 !s / f3"))) == "new b:2, fixed 8"
}

test "a warning on a whole text or its end never moves" {
  (line, now) = each((0, 0), (10, 7))
  lines = "f1 / f2 / f3"
  baseline = Snapshot {
    ..marked_texts([("a", if line == 0 { "{lines} / {top}" } else { "{top} / {lines}" })]),
    warnings: [Warning { path: "a", line, rule: "r" }],
  }

  current = Snapshot {
    ..split(b: "{lines} / {lines}"),
    warnings: [Warning { path: "b", line: now, rule: "r" }],
  }

  expect summary(findings.compare(baseline, current, needing(1))) == "new b:{now}, fixed {line}"
}

test "the warnings that stay behind when most of a text is split off have moved" {
  baseline = marked("f1 / f2 !r / f3 / g1 / g2 !r / g3 / g4 / g5")
  current = split("f1 / f2 !r / f3", "g1 / g2 !r / g3 / g4 / g5")
  expect summary(findings.compare(baseline, current))
    == "renamed a->b, 2->2 move with 3, 5->b:2 position"
  report = findings.compare(baseline, current)
  expect report.renames() == Map.of_pairs([("a", "b")])
  expect report.moves() == [Move { old_path: "a", path: "a", warnings: 1 }]
}

test "common lines are no witnesses" {
  baseline = marked("{top} / try / one / except !r / pass / try / two / except / pass")
  expect summary(
    findings.compare(baseline, split(b: "try / three / except !r / pass"), needing(each(1, 3)))
  ) == "new b:3, fixed 9"

  current = split(b: "try / one / except !r / pass / try / two")
  expect summary(findings.compare(baseline, current)) == "new b:3, fixed 9"
  expect summary(findings.compare(baseline, current, needing(2))) == "9->b:3 move with 2"
}

test "the witnesses are the five nearest on each side, however many other lines are between" {
  (above, below) = ("u6 / u5 / u4 / u3 / u2 / u1 / x / }", "x /  / d1 / d2 / d3 / d4 / d5 / d6")
  stays = List.filled_by(20, n => "stays {n}").join(" / ")
  baseline = marked("{stays} / {above} / f !r / {below}")
  expect summary(findings.compare(baseline, split(stays, "{above} / f !r / {below}"), needing(11)))
    == "29->b:9 move with 11"
  expect summary(findings.compare(baseline, split(stays, "u6 / u5 / f !r / d5 / d6")))
    == "29->b:3 move with 3"
}

test "lines that the receiving text already had haven't moved, if the baseline says so" {
  current = split(b: "f1 / f2 !r / f3 / k")
  expect summary(findings.compare(split("{top} / f1 / f2 !r / f3", "f1 / f2 / f3 / k"), current))
    == "new b:2, fixed 8"
  expect summary(findings.compare(Snapshot { ..whole(), other_paths: Set.of(["b"]) }, current))
    == "8->b:2 move with 3"
}

test "that goes by the text that it was, and not by its path" {
  had_them = marked_texts([("a", "{top} / f1 / f2 !r / f3"), ("c", "f1 / f2 / f3 / k")])
  expect summary(findings.compare(had_them, split(b: "f1 / f2 !r / f3 / k")))
    == "renamed c->b, new b:2, fixed 8"

  overwritten = marked_texts([("a", "{top} / f1 / f2 !r / f3"), ("b", "f1 / f2 / f3"), ("c", "k")])
  options = Options { renames: Map.of_pairs([("c", "b")]) }
  expect summary(findings.compare(overwritten, split(b: "f1 / f2 !r / f3 / k"), options))
    == "renamed c->b, 8->b:2 move with 3"
}

test "of two receivers, the one with more witnesses wins, and then the earlier" {
  baseline = marked("{top} / f1 / f2 !r / f3 / f4")
  all = "f1 / f2 !r / f3 / f4"
  expect summary(findings.compare(baseline, marked_texts([
    ("a", top),
    ("b", "f1 / f2 !r / f3"),
    ("c", all),
  ]))) == "new b:2, 8->c:2 move with 4"
  expect summary(findings.compare(baseline, marked_texts([("a", top), ("c", all), ("b", all)])))
    == "new c:2, 8->b:2 move with 4"
}

test "between those come the message and then the column" {
  baseline = saying(whole(), ["1"])
  var current = marked_texts([("a", top), ("b", "f1 / f2 !r / f3"), ("c", "f1 / f2 !r / f3")])
  current.warnings[0].column = 7
  expect summary(findings.compare(baseline, saying(current, ["2", "3"])))
    == "new b:2, 8->c:2 move with 3"
  expect summary(findings.compare(baseline, saying(current, ["1", "3"])))
    == "new c:2, 8->b:2 move with 3"
}

test "of two old warnings, the one with more witnesses wins, and then the earlier" {
  current = marked_texts([("a", top), ("b", top), ("c", "f1 / f2 !r / f3 / f4")])
  expect summary(
    findings.compare(split("{top} / f1 / f2 !r / f3", "{top} / f1 / f2 !r / f3 / f4"), current)
  ) == "b:8->c:2 move with 4, fixed 8"
  expect summary(
    findings.compare(split("{top} / f1 / f2 !r / f3", "{top} / f1 / f2 !r / f3"), current)
  ) == "8->c:2 move with 3, fixed b:8"
}

test "position and content outrank a move" {
  baseline = marked("{top} / f1 / f2 !r / f3 / f4")
  (stays, found) = each(("{top} / f2 !r", "8->7 position"), ("f2 !r / {top}", "8->1 content"))
  expect summary(findings.compare(baseline, split(stays, "f1 / f2 !r / f3 / f4")))
    == "new b:2, {found}"
}

test "a move outranks an edit" {
  baseline = marked("{top} / f1 / call(x y) !r / f3 / end")
  current = split("{top} / call(x z) !r / end", "f1 / call(x y) !r / f3")
  expect summary(findings.compare(baseline, current)) == "new 7, 8->b:2 move with 3"
  expect summary(findings.compare(baseline, current, moves_off)) == "new b:2, 8->7 surroundings"
}

test "the report counts the moves between each two paths, in order, and leaves renames out" {
  baseline = marked_texts([
    ("z", "p !r / q !r / r !r"),
    ("b", "{top} / s !r / t !r / u !r / v / w !r / x"),
    ("c", "1 !r / 2 / 3"),
  ])
  current = marked_texts([
    ("a", "v / w !r / x"),
    ("b", "{top} / p !r / q !r / r !r"),
    ("c2", "1 !r / 2 / 3 / s !r / t !r / u !r"),
  ])
  report = findings.compare(baseline, current, Options { renames: Map.of_pairs([("b", "b")]) })
  expect report.renames() == Map.of_pairs([("c", "c2")])
  expect report.moves() == [
    Move { old_path: "b", path: "a", warnings: 1 },
    Move { old_path: "b", path: "c2", warnings: 3 },
    Move { old_path: "z", path: "b", warnings: 3 },
  ]
  expect json.encode(report.moves()[0]) == `{"old_path":"b","path":"a","warnings":1}`
}

test "an inserted line doesn't change which of two like warnings moved" {
  baseline = marked("{top} / f / x !r /  / g1 / g2 / x !r / g3")
  (stays, found) = each(
    ("f / x !r", "8->8 position"),
    ("f /  / x !r", "8->9 content"),
    ("f / x / x !r", "8->9 content"),
  )

  expect summary(findings.compare(baseline, split("{top} / {stays}", "g1 / g2 / x !r / g3")))
    == "{found}, 12->b:3 move with 3"
}

test "nor which of two like warnings has arrived" {
  baseline = split("{top} / g1 / g2 / g3 / x !r", "k /  / x !r")
  gap = each("", " / ")
  expect findings.compare(baseline, split(top, "k / x !r / g1 / g2 / g3 / {gap}x !r")).new == []
}

test "the first of two functions that begin with the same warned line can move" {
  baseline = marked("{top} / @task !r / g1 / g2 / g3 / @task !r / f")
  expect summary(
    findings.compare(baseline, split("{top} / @task !r / f", "@task !r / g1 / g2 / g3"))
  ) == "11->7 content, 7->b:1 move with 3"
}

test "a fix and a fresh warning without witnesses change no match" {
  baseline = marked("{top} / x !r / k /  /  / x !r / end")
  current = split("{top} /  /  / x !r / k / end", "x !r")
  expect summary(findings.compare(baseline, current))
    == summary(findings.compare(baseline, current, moves_off))
  expect summary(findings.compare(baseline, current)) == "new b:1, 11->9 position, fixed 7"
}

test "a warning that stayed doesn't move with its neighbor's lines because another was fixed" {
  baseline = marked("x !r / {top} / f / x !r / g1 / g2 / g3 / x !r / g4 / g5 / g6")
  current = split("{top} / f / x !r", "x !r / g1 / g2 / g3 / x !r / g4 / g5 / g6")
  expect summary(findings.compare(baseline, current))
    == "new b:1, 9->8 position, 13->b:5 move with 6, fixed 1"
}
