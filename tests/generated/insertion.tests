// Rule 4, where lines are inserted among other edits, in several texts that may also be renamed.
import findings { Options, Report, Warning }
import random
import ./projects {
  Line, Project, line_of, paths, pick, pool, snapshot_of, some_marks, squeezed, with_inserted,
}

// Each warned line has two words of its own, so it can't be taken for another, even once it's
// edited. The other lines collide, within a text and between texts.
fn told_apart(edit rng: random.Rng, name: Int) -> List<Line> {
  List.filled_by(rng.below(14), at => match rng.below(3) {
    0 => Line { text: "call_{name}_{at}(arg_{name}_{at}, a)", marks: some_marks(edit rng) }
    1 => Line { text: "step {name} {at}" }
    else => Line { text: pick(edit rng, pool) }
  })
}

fn with_calls_edited(edit rng: random.Rng, lines: [Line]) -> List<Line> {
  var found = List<Line>()
  for line in lines {
    match rng.below(8) {
      0 => {}
      1..=3 => found.push(Line { ..line, text: line.text.replace(", a)", ", b)") })
      else => found.push(line)
    }
  }

  projects.with_block_moved(edit rng, found)
}

const other_rule = [projects.Mark { rule: "other", message: "", column: 0 }]

// A line like no other, one without a word, or a copy of any line that the text still has.
fn unrelated_line(edit rng: random.Rng, text: [Line]) -> Line {
  if text.is_empty() or rng.below(4) == 0 {
    return Line { text: pick(edit rng, ["inserted 1", "inserted 2", "", "}"]) }
  }

  Line {
    text: text[rng.below(text.size)].text,
    marks: if rng.below(3) == 0 { other_rule } else { [] },
  }
}

// What persists, without the current line numbers, which an insertion changes.
fn persisting(report: Report, current: Project) -> List<(Warning, Text, Text)> {
  report.persisting.map(m => (m.before, m.after.path, line_of(current, m.after)))
}

test "what persists through edits and renames still does once lines are copied" (seed: u32) {
  var rng = random.new(seed)
  for _ in 0..5 {
    var before = Project(), edited = Project(), options = Options {}
    folder = pick(edit rng, ["", "moved/"])
    for name, path in paths {
      before[path] = [Line { text: "text {name}" }] + told_apart(edit rng, name)
      edited["{folder}{path}"] = with_calls_edited(edit rng, before[path])
      if rng.below(2) == 0 { options.renames[path] = "{folder}{path}" }
    }

    after = with_inserted(edit rng, edited, unrelated_line)
    plain = findings.compare(snapshot_of(before), snapshot_of(edited), options)
    report = findings.compare(snapshot_of(before), snapshot_of(after), options)
    for found in persisting(plain, edited) { expect persisting(report, after).has(found) }
  }
}

fn like(project: Project, path: Str, rule: Str, text: Str) -> Int {
  project[path]
    .filter(line => squeezed(line.text) == squeezed(text))
    .sum(line => line.marks.count(mark => mark.rule == rule))
}

// Here all the lines collide, and any line may be inserted, even one that was removed. So which of
// several like warnings is the old one can't be told, but how many there were can.
test "no warning on an unedited line looks new, whatever is edited and inserted" (seed: u32) {
  var rng = random.new(seed)
  before = projects.some_project(edit rng)
  var new_paths = before.keys()
  rng.shuffle(edit new_paths)

  var edited = Project(), options = Options {}
  for at, path in before.keys() {
    edited[new_paths[at]] = projects.reworked(edit rng, before[path])
    options.renames[path] = new_paths[at]
  }

  after = with_inserted(edit rng, edited, (edit dice, _) => Line { text: pick(edit dice, pool) })
  report = findings.compare(snapshot_of(before), snapshot_of(after), options)
  for old_path, path in options.renames {
    for warning in report.new.filter(warning => warning.path == path) {
      (rule, text) = (warning.rule, line_of(after, warning))
      reported = report.new.count(
        w => w.path == path and w.rule == rule and squeezed(line_of(after, w)) == squeezed(text)
      )
      expect reported <= like(edited, path, rule, text) - like(before, old_path, rule, text)
    }
  }
}

// All that tells warnings apart, other than their line numbers.
fn described(warnings: [Warning], project: Project) -> List<(Warning, Text)> {
  warnings.map(w => (Warning { ..w, line: 0 }, squeezed(line_of(project, w)))).sorted()
}

test "the old warnings persist as they were, whatever warned lines are inserted" (seed: u32) {
  var rng = random.new(seed)
  before = projects.some_project(edit rng)
  after = with_inserted(edit rng, before, (edit dice, _) => Line {
    text: pick(edit dice, pool),
    marks: some_marks(edit dice),
  })

  report = projects.compared(before, after)
  expect described(report.refreshed().warnings, after)
    == described(snapshot_of(before).warnings, before)
}

test "so do those that were kept on edited lines, among like ones that weren't" (seed: u32) {
  var rng = random.new(seed)
  before = projects.some_project(edit rng)
  var baseline = snapshot_of(before)
  baseline.on_edited_lines = Set.of(baseline.warnings.filter(_ => rng.below(2) == 0))
  after = with_inserted(edit rng, before, (edit dice, _) => Line { text: pick(edit dice, pool) })
  report = findings.compare(baseline, snapshot_of(after))
  expect report.new == [] and report.fixed == []
}

test "the old warnings persist when their lines are edited and gain warnings" (seed: u32) {
  var rng = random.new(seed)
  lines = told_apart(edit rng, 0)
  edited = lines.map(line => Line {
    text: line.text.replace(", a)", ", b)"),
    marks: line.marks + if line.marks.is_empty() { [] } else { some_marks(edit rng) },
  })

  report = projects.compared(Project.of_pairs([("a", lines)]), Project.of_pairs([("a", edited)]))
  expect report.refreshed().warnings
    == snapshot_of(Project.of_pairs([("a", lines)])).warnings.sorted()
}
