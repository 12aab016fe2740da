// Compares large projects, and checks the size of each group and how long that took. An argument
// multiplies the number of texts in the first two, which start at the spec's 2,000 warnings.
import findings { Options, Snapshot, Warning }
import ./common { TooSlow, WrongGroups, script }

// This leaves room for a slow machine, but not for work that grows much faster than it should.
const time_limit = 10s
const lines_per_text = 500
const warning_every = 50
const crowd = 2_000

// The sizes that are expected are those of the new, persisting and fixed groups.
fn measure(scenario: Str, baseline: Snapshot, current: Snapshot, expected: (Int, Int, Int)) {
  start = Clock.monotonic()
  report = findings.compare(baseline, current)
  refreshed = report.refreshed()
  elapsed = Clock.monotonic() - start
  Console.print(
    "{scenario}: {baseline.warnings.size} warnings, {report.moves().sum(moved => moved.warnings)} moved, {elapsed}"
  )
  if elapsed > time_limit { fail TooSlow { scenario } }

  sizes = (report.new.size, report.persisting.size, report.fixed.size)
  if sizes != expected or refreshed.warnings.size != expected.1 {
    fail WrongGroups { scenario, sizes }
  }

  measure_skipped("{scenario}, with the rule skipped", baseline, current, expected)
}

// What persists in a full run is skipped in a quick one, and is accepted after that one's refresh.
fn measure_skipped(scenario: Str, baseline: Snapshot, full: Snapshot, expected: (Int, Int, Int)) {
  options = Options { skipped_rules: Set.of(["todo", "r"]) }
  current = Snapshot { texts: full.texts }
  start = Clock.monotonic()
  report = findings.compare(baseline, current, options)
  refreshed = report.refreshed()
  elapsed = Clock.monotonic() - start
  Console.print("{scenario}: {elapsed}")

  // Following the skipped warnings takes about two more comparisons.
  if elapsed > 3 * time_limit { fail TooSlow { scenario } }

  sizes = (findings.compare(refreshed, full).new.size, report.skipped.size, report.fixed.size)
  if sizes != expected { fail WrongGroups { scenario, sizes } }
}

// A third of the lines are the same in every text, as brackets and boilerplate are.
fn source_line(text: Int, line: Int) -> Text {
  if line % 3 == 1 { "  return common_{line % 20}" } else { "  v{line} = call(t{text}, a, {line})" }
}

fn add_text(edit snapshot: Snapshot, path: Str, lines: [Text]) {
  snapshot.texts[path] = lines.join("\n")
  for index, line in lines {
    if line.ends_with("// TODO") {
      snapshot.warnings.push(Warning { path, line: index + 1, rule: "todo", message: "a TODO" })
    }
  }
}

fn project(folder: Str, text_count: Int, change: fn(edit List<Text>)) -> Snapshot {
  var snapshot = Snapshot {}
  for text in 0..text_count {
    var lines = List.filled_by(lines_per_text, line => source_line(text, line))
    for line in 0..lines_per_text by warning_every { lines[line].add(" // TODO") }
    change(edit lines)
    add_text(edit snapshot, "{folder}/{text}.x", lines)
  }

  snapshot
}

// Adds one warning, fixes one, and edits the line of a third. Then it moves a fifth of the text.
fn rework(edit lines: List<Text>) {
  lines[3 * warning_every] = "  mended()"
  lines[6 * warning_every].insert(0, "let ")
  lines.insert(20, "  fresh() // TODO")
  lines = lines[400..] + lines[..400]
}

fn measure_reworked(texts: Int) {
  baseline = project("src", texts, (edit _) => {})
  expected = (texts, 9 * texts, texts)
  measure("every text reworked", baseline, project("src", texts, rework), expected)
  measure("and renamed", baseline, project("lib", texts, rework), expected)
}

fn one_text(line_count: Size, line: fn(Size) -> Text) -> Snapshot {
  var snapshot = Snapshot {}
  add_text(edit snapshot, "big.x", List.filled_by(line_count, line))
  snapshot
}

fn block_line(line: Int, name: Str) -> Text {
  if line % 2 == 0 { "step({line})" } else { "{name}(a, {line}) // TODO" }
}

fn measure_long_texts() {
  measure(
    "identical lines",
    one_text(50_000, _ => "x // TODO"),
    one_text(50_001, _ => "x // TODO"),
    (1, 50_000, 0),
  )

  measure(
    "a text reversed",
    one_text(50_000, line => "x{line} // TODO"),
    one_text(50_000, line => "x{49_999 - line} // TODO"),
    (0, 50_000, 0),
  )

  // The edited lines were moved with their block, and the block was also copied.
  measure(
    "a block moved, edited and copied",
    one_text(4_000, line => if line < 1_000 { block_line(line, "old") } else { "rest({line})" }),
    one_text(5_000, line => match line {
      0..=2_999 => "rest({line + 1_000})"
      3_000..=3_999 => block_line(line - 3_000, "new")
      else => block_line(2 * (line % 500), "unused")
    }),
    (0, 500, 0),
  )

  // This is the slowest case, since no unchanged line is left to keep the warnings apart.
  measure(
    "every line edited",
    one_text(2_000, line => "old_name(a, {line}) // TODO"),
    one_text(2_000, line => "new_name(a, {line}) // TODO"),
    (0, 2_000, 0),
  )
}

// Each text is mostly a license, which has a warning. The rest is up to the function.
fn licensed(text_count: Int, path_and_rest: fn(Int) -> (Text, List<Text>)) -> Snapshot {
  license = List.filled_by(16, line => "// Clause {line} of the license") + ["// TODO"]
  var snapshot = Snapshot {}
  for text in 0..text_count {
    (path, rest) = path_and_rest(text)
    add_text(edit snapshot, path, (copy license) + rest)
  }

  snapshot
}

fn class(package: Str, text: Int) -> (Text, List<Text>) {
  ("{package}/{text}.x", ["package {package}", "class C{text}", "  field{text}"])
}

// Half of the texts are in this folder, and have these lines. The others are edited in place.
fn half_in(folder: Str, version: Str, own_lines: fn(Int) -> List<Text>) -> Snapshot {
  licensed(6_000, text => {
    if text % 2 == 0 {
      ("{folder}/{text}/init.x", own_lines(text))
    } else {
      ("kept/{text}.x", ["class C{text}", version])
    }
  })
}

fn measure_renames() {
  measure(
    "a package of short texts renamed",
    licensed(6_000, text => class("old", text)),
    licensed(6_000, text => class("new", text)),
    (0, 6_000, 0),
  )

  // Here any old text has enough lines in any current one, and often ties with all the others.
  for (kind, was, now) in [
    ("nothing else", "", ""),
    ("a line that stays", "a", "a"),
    ("a line that's replaced", "a", "b"),
    ("a line that's added", "", "b"),
    ("a line that's removed", "a", ""),
  ] {
    measure(
      "moved texts with a license and {kind}",
      half_in("old", "first", text => if was == "" { [] } else { ["{was}{text}"] }),
      half_in("new", "second", text => if now == "" { [] } else { ["{now}{text}"] }),
      (0, 6_000, 0),
    )
  }
}

// Every function's warned line reads the same.
fn function(name: Int) -> List<Text> {
  ["def f{name}():", "  try:", "    run({name})", "  except: // TODO", "    log({name})", ""]
}

// Half of these have each line, so that any one has enough witnesses in most of the others.
fn boilerplate(name: Int) -> List<Text> {
  steps = List.filled_by(10, step => "step({step}, {(name >> step) % 2})")
  steps[..5] + ["except: // TODO"] + steps[5..]
}

// Puts each of 2,000 pieces of code in a text, below the lines that keep that text under its path.
fn spread(code: fn(Int) -> List<Text>, text_of: fn(Int) -> Int) -> Snapshot {
  var texts = List.filled_by(2 * crowd, text => List.filled_by(20, line => "own({text}, {line})"))
  for name in 0..crowd { texts[text_of(name)].append(code(name)) }

  var snapshot = Snapshot {}
  for text, lines in texts { add_text(edit snapshot, "{text}.x", lines) }
  snapshot
}

fn measure_moves() {
  all = (0, crowd, 0)
  together = spread(function, _ => 0)
  apart = spread(function, name => name + 1)
  measure("functions split into a text each", together, apart, all)
  measure("functions merged", apart, spread(function, _ => 0), all)
  measure("functions moved to one text", together, spread(function, _ => 1), all)
  measure("every other one moved", together, spread(function, name => name % 2), all)
  measure(
    "boilerplate moved between texts",
    spread(boilerplate, name => name),
    spread(boilerplate, name => crowd + name),
    all,
  )
  measure(
    "boilerplate merged",
    spread(boilerplate, name => name),
    spread(boilerplate, _ => crowd),
    all,
  )
  measure(
    "boilerplate moved, and all made the same",
    spread(name => ["open()", "lock()"] + boilerplate(name)[3..], name => name),
    spread(_ => ["open()", "lock()"] + boilerplate(0)[3..], name => crowd + name),
    all,
  )
  measure(
    "identical code moved, and all made different",
    spread(_ => ["open()", "lock()"] + boilerplate(0)[2..], name => name),
    spread(name => ["open()", "lock()"] + boilerplate(name)[2..], name => crowd + name),
    all,
  )
  measure(
    "identical code moved between texts",
    spread(_ => boilerplate(0), name => name),
    spread(_ => boilerplate(0), name => crowd + name),
    all,
  )
}

// A script of a megabyte on one line, as a minifier writes it.
fn minified(version: Str) -> Text { script(30_000) + version }

// A text with thousands of warnings on one of its lines.
fn crowded(path: Str, above: Str, line: Str, below: Str) -> Snapshot {
  number = above.lines().size + 1
  Snapshot {
    warnings: List.filled_by(crowd, at => Warning { path, line: number, column: at, rule: "r" }),
    texts: Map.of_pairs([("{path}", "{above}{line}\n{below}")]),
  }
}

fn measure_long_lines() {
  // Each of these takes the long line through another pass.
  for (change, path, above, version, below) in [
    ("kept", "a.js", "open\n", "v1", "1\n2\n3"),
    ("renamed", "b.js", "open\n", "v1", "1\n2\n3"),
    ("moved", "a.js", "open\n1\n2\n3\n", "v1", ""),
    ("edited", "a.js", "open\n", "v2", "1\n2\n3"),
    ("edited beside a copied line", "a.js", "open\n1\n2\n3\nopen\n", "v2", ""),
  ] {
    measure(
      "a minified script {change}",
      crowded("a.js", "open\n", minified("v1"), "1\n2\n3"),
      crowded(path, above, minified(version), below),
      (0, crowd, 0),
    )
  }

  var split = crowded("b.js", "open\n", minified("v1"), "close")
  split.texts["a.js"] = "1\n2\n3\n4"
  measure(
    "a minified script moved to another text",
    crowded("a.js", "1\n2\n3\n4\nopen\n", minified("v1"), "close"),
    split,
    (0, crowd, 0),
  )
}

// Only the first of its many closing brackets has a warning, but a quick run follows them all.
fn bracketed(path: Str, name: Str, bracket: Str) -> Snapshot {
  lines = List.filled_by(20_000, line => if line % 4 == 0 { "{bracket}" } else { "{name}({line})" })
  Snapshot {
    warnings: [Warning { path, line: 1, rule: "r" }],
    texts: Map.of_pairs([("{path}", lines.join("\n"))]),
  }
}

fn measure_common_lines() {
  baseline = bracketed("a.x", "old", "}")
  measure(
    "a common line, and every line edited",
    baseline,
    bracketed("a.x", "new", "};"),
    (0, 1, 0),
  )

  listed = Snapshot { ..baseline, other_paths: Set.of(["b.x"]) }
  measure("a common line, and all its code moved", listed, bracketed("b.x", "old", "}"), (0, 1, 0))
}

fn main() {
  factor = if Env.args() is [given] { given.to_int() else panic("expected a number") } else { 1 }
  measure_reworked(200 * factor)
  measure_renames()
  measure_long_texts()
  measure_long_lines()
  measure_moves()
  measure_common_lines()
}
