// Quick runs, which skip the rule s, on generated projects.
import findings { Options, Report, Snapshot, Warning }
import json
import random
import ../helpers { quick, skipping }
import ./projects {
  Line, Mark, Project, given, paths, pick, pool, snapshot_of, some_change, some_project,
}

fn is_slow(warning: Warning) -> Bool { warning.rule == "s" }

fn with_marks(project: Project, marks_of: fn(Line) -> List<Mark>) -> Project {
  Project.of(
    project.keys(),
    path => (path, project[path].map(line => Line { ..line, marks: marks_of(line) })),
  )
}

fn without_slow_rule(project: Project) -> Project {
  with_marks(project, line => line.marks.filter(mark => mark.rule != "s"))
}

// Two versions of a project. They're unrelated, or their code was cut, pasted and edited.
fn any_change(edit rng: random.Rng) -> (Project, Project) {
  if rng.below(2) == 0 {
    some_change(edit rng)
  } else {
    (some_project(edit rng), some_project(edit rng))
  }
}

fn some_options(edit rng: random.Rng) -> Options {
  var options = Options { ..skipping(["s"]), min_moved_witnesses: 1 + rng.below(3) }
  if rng.below(3) == 0 {
    options.renames[pick(edit rng, paths)] = pick(edit rng, paths)
  }

  options
}

test "the option only takes the skipped rule's warnings from among the fixed" (seed: u32) {
  var rng = random.new(seed)
  (before, after) = any_change(edit rng)
  (baseline, current) = (given(edit rng, before), given(edit rng, without_slow_rule(after)))
  options = some_options(edit rng)
  report = findings.compare(baseline, current, options)
  plain = findings.compare(baseline, current, Options { ..options, skipped_rules: Set() })
  expect (report.new, report.persisting) == (plain.new, plain.persisting)
  expect (report.renames(), report.moves()) == (plain.renames(), plain.moves())
  expect (report.fixed + report.skipped).sorted() == plain.fixed and plain.skipped == []
  expect report.fixed.is_sorted() and report.skipped.is_sorted() and report.skipped.all(is_slow)
}

fn without_places(warnings: [Warning]) -> List<Warning> {
  warnings.map(warning => Warning { ..warning, path: "", line: 0 }).sorted()
}

test "a refresh keeps each skipped warning, and the same run again changes nothing" (seed: u32) {
  var rng = random.new(seed)
  (before, after) = any_change(edit rng)
  current = given(edit rng, without_slow_rule(after))
  report = findings.compare(given(edit rng, before), current, some_options(edit rng))
  refreshed = report.refreshed()
  kept = refreshed.warnings.filter(is_slow)
  expect without_places(kept) == without_places(report.skipped)
  expect report.refreshed_admitting(_ => true).warnings == (current.warnings + kept).sorted()
  expect refreshed.texts.all((path, _) => not refreshed.other_paths.has(path))

  again = quick(refreshed, current)
  expect (again.new, again.fixed, again.skipped) == (report.new, [], kept)
  expect again.refreshed() == refreshed
}

test "none looks new at night, after days of insertions, moved blocks and renames" (seed: u32) {
  var rng = random.new(seed)
  var project = some_project(edit rng)
  var baseline = snapshot_of(project)
  for _ in 0..3 {
    match rng.below(3) {
      0 => {
        project = projects.with_inserted(edit rng, project, (edit dice, _) => Line {
          text: pick(edit dice, pool),
        })
      }
      1 => {
        project = Project.of(
          project.keys(),
          path => (path, projects.with_block_moved(edit rng, project[path])),
        )
      }
      else => {
        project = Project.of(project.keys(), path => ("moved/{path}", project[path]))
      }
    }

    baseline = quick(baseline, snapshot_of(without_slow_rule(project))).refreshed()
  }

  night = findings.compare(baseline, snapshot_of(project))
  expect night.new == [] and night.fixed == []
}

test "a warning is only kept where the old baseline would have accepted it" (seed: u32) {
  var rng = random.new(seed)
  (before, after) = any_change(edit rng)
  baseline = numbered(snapshot_of(before))

  // Stating the renames keeps them the same when the other warnings are left out.
  stated = Options { renames: Map.of(paths, path => (path, path)), min_moved_witnesses: 2 }
  current = snapshot_of(without_slow_rule(after))
  report = findings.compare(baseline, current, Options { ..stated, skipped_rules: Set.of(["s"]) })
  for kept in report.refreshed().warnings.filter(is_slow) {
    was = Snapshot { ..baseline, warnings: [baseline.warnings[kept.column]] }
    expect findings.compare(was, Snapshot { ..current, warnings: [kept] }, stated).new == []
  }
}

test "where a skipped warning goes doesn't depend on its message" (seed: u32) {
  var rng = random.new(seed)
  before = some_project(edit rng)
  current = snapshot_of(without_slow_rule(reworked(edit rng, before)))
  plain = numbered(snapshot_of(before))
  var quoting = copy plain
  for edit warning in quoting.warnings {
    if is_slow(warning) { warning.message = projects.line_of(before, warning) }
  }

  expect kept_places(quoting, current) == kept_places(plain, current)
}

fn reworked(edit rng: random.Rng, project: Project) -> Project {
  Project.of(project.keys(), path => (path, projects.reworked(edit rng, project[path])))
}

// Gives each warning a column of its own, by which it's known after a refresh.
fn numbered(take snapshot: Snapshot) -> Snapshot {
  for at in 0..snapshot.warnings.size { snapshot.warnings[at].column = at }
  snapshot
}

fn kept_places(baseline: Snapshot, current: Snapshot) -> List<(Text, Size, Size)> {
  kept = quick(baseline, current).refreshed().warnings.filter(is_slow)
  kept.map(warning => (warning.path, warning.line, warning.column))
}

// How the line of each of a numbered baseline's slow warnings reads, by its column.
fn slow_lines(baseline: Snapshot) -> Map<Size, Text> {
  Map.of(
    baseline.warnings.filter(is_slow),
    w => (w.column, projects.squeezed(baseline.texts[w.path].lines()[w.line - 1])),
  )
}

fn with_messages(take snapshot: Snapshot, message_of: fn(Text) -> Text) -> Snapshot {
  for edit warning in snapshot.warnings { warning.message = message_of(warning.message) }
  snapshot
}

// Generated messages only differ in their numbers, unless one is empty.
test "a skipped warning excuses other wording unless its line was ever edited" (seed: u32) {
  var rng = random.new(seed)
  var project = some_project(edit rng), edited = Set<Size>()
  var baseline = numbered(snapshot_of(project))
  for _ in 0..=rng.below(3) {
    project = reworked(edit rng, project)
    was = slow_lines(baseline)
    report = quick(baseline, given(edit rng, without_slow_rule(project)))
    baseline = json.decode<Snapshot>(json.encode(report.refreshed_admitting(_ => true)))
    edited.extend(slow_lines(baseline).filter((column, line) => line != was[column]).keys())
  }

  same = Snapshot { warnings: baseline.warnings.filter(is_slow), texts: baseline.texts }
  renumbered = findings.compare(baseline, with_messages(same, text => text.replace("1", "30")))
  expect renumbered.new == [] and renumbered.refreshed().warnings.size == same.warnings.size

  reworded = findings.compare(baseline, with_messages(same, _ => "other"))
  expect Set.of(reworded.fixed.filter(is_slow).map(warning => warning.column))
    == edited.intersection(Set.of(same.warnings.map(warning => warning.column)))

  // That also holds if the code is edited or moved again before the rule runs.
  if project.is_empty() { return }
  night = snapshot_of(projects.reshuffled(edit rng, project))
  for found in findings.compare(baseline, night, Options { min_moved_witnesses: 1 }).persisting {
    if is_slow(found.before) and edited.has(found.before.column) {
      expect found.before.message.is_empty() == found.after.message.is_empty()
    }
  }
}

// What the rule s finds, if it goes by nothing but how a line reads.
fn checked_by_content(project: Project) -> Project {
  mark = Mark { rule: "s", message: "", column: 0 }
  with_marks(project, line => if projects.squeezed(line.text) is "except" | "f(a,b)" {
    [mark]
  } else {
    []
  })
}

// Where the new warnings are, without saying which of several like ones it is.
fn new_lines(report: Report, project: Project) -> List<(Text, Text)> {
  report.new.map(w => (w.path, projects.squeezed(projects.line_of(project, w)))).sorted()
}

// No edited line is alike enough here, since a quick run can't tell whether it has the warning.
test "a quick refresh changes nothing at night, for a rule that goes by the line" (seed: u32) {
  var rng = random.new(seed)
  for _ in 0..3 {
    (was, now) = some_change(edit rng)
    (baseline, after) = (given(edit rng, checked_by_content(was)), checked_by_content(now))
    options = Options { ..some_options(edit rng), min_line_likeness: 100 }
    direct =
      findings.compare(baseline, snapshot_of(after), Options { ..options, skipped_rules: Set() })
    refreshed =
      findings.compare(baseline, snapshot_of(without_slow_rule(after)), options).refreshed()
    night = findings.compare(refreshed, snapshot_of(after), Options { min_line_likeness: 100 })
    expect new_lines(night, after) == new_lines(direct, after)
  }
}
