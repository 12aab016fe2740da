// Quick runs, which skip the rule s, on generated projects.
import findings { Options, Report, Snapshot, Warning }
import random
import ./moving { given, some_change }
import ./projects { Line, Mark, Project, paths, pick, pool, snapshot_of, some_project }

const quick = Options { skipped_rules: Set.of(["s"]) }

fn is_slow(warning: Warning) -> Bool { warning.rule == "s" }

fn with_marks(project: Project, marks_of: fn(Line) -> List<Mark>) -> Project {
  Project.of(
    project.keys(),
    path => (path, project[path].map(line => Line { ..line, marks: marks_of(line) })),
  )
}

fn quick_run(project: Project) -> Project {
  with_marks(project, line => line.marks.filter(mark => mark.rule != "s"))
}

// Two versions of a project. They're unrelated, or their code was cut, pasted and edited.
fn any_change(edit rng: random.Rng) -> (Project, Project) {
  if rng.below(2) == 0 {
    some_change(edit rng)
  } else {
    (some_project(edit rng), some_project(edit rng))
  }
}

fn some_options(edit rng: random.Rng) -> Options {
  var options = Options { ..quick, min_moved_witnesses: 1 + rng.below(3) }
  if rng.below(3) == 0 {
    options.renames[pick(edit rng, paths)] = pick(edit rng, paths)
  }

  options
}

test "the option only takes the skipped rule's warnings from among the fixed" (seed: u32) {
  var rng = random.new(seed)
  (before, after) = any_change(edit rng)
  (baseline, current) = (given(edit rng, before), given(edit rng, quick_run(after)))
  options = some_options(edit rng)
  report = findings.compare(baseline, current, options)
  plain = findings.compare(baseline, current, Options { ..options, skipped_rules: Set() })
  expect (report.new, report.persisting) == (plain.new, plain.persisting)
  expect (report.renames(), report.moves()) == (plain.renames(), plain.moves())
  expect (report.fixed + report.skipped).sorted() == plain.fixed and plain.skipped == []
  expect report.fixed.is_sorted() and report.skipped.is_sorted() and report.skipped.all(is_slow)
}

fn without_places(warnings: [Warning]) -> List<Warning> {
  warnings.map(warning => Warning { ..warning, path: "", line: 0 }).sorted()
}

test "a refresh keeps each skipped warning, and the same run again changes nothing" (seed: u32) {
  var rng = random.new(seed)
  (before, after) = any_change(edit rng)
  current = given(edit rng, quick_run(after))
  report = findings.compare(given(edit rng, before), current, some_options(edit rng))
  refreshed = report.refreshed()
  kept = refreshed.warnings.filter(is_slow)
  expect without_places(kept) == without_places(report.skipped)
  expect report.refreshed_admitting(_ => true).warnings == (current.warnings + kept).sorted()
  expect refreshed.texts.all((path, _) => not refreshed.other_paths.has(path))

  again = findings.compare(refreshed, current, quick)
  expect (again.new, again.fixed, again.skipped) == (report.new, [], kept)
  expect again.refreshed() == refreshed
}

test "none looks new at night, after days of insertions, moved blocks and renames" (seed: u32) {
  var rng = random.new(seed)
  var project = some_project(edit rng)
  var baseline = snapshot_of(project)
  for _ in 0..3 {
    match rng.below(3) {
      0 => {
        project = projects.with_inserted(edit rng, project, (edit dice) => Line {
          text: pick(edit dice, pool),
        })
      }
      1 => {
        project = Project.of(
          project.keys(),
          path => (path, projects.with_block_moved(edit rng, project[path])),
        )
      }
      else => {
        project = Project.of(project.keys(), path => ("moved/{path}", project[path]))
      }
    }

    baseline = findings.compare(baseline, snapshot_of(quick_run(project)), quick).refreshed()
  }

  night = findings.compare(baseline, snapshot_of(project))
  expect night.new == [] and night.fixed == []
}

test "a warning is only kept where the old baseline would have accepted it" (seed: u32) {
  var rng = random.new(seed)
  (before, after) = any_change(edit rng)
  var baseline = snapshot_of(before)
  for at in 0..baseline.warnings.size { baseline.warnings[at].column = at }

  // Stating the renames keeps them the same when the other warnings are left out.
  stated = Options { renames: Map.of(paths, path => (path, path)), min_moved_witnesses: 2 }
  current = snapshot_of(quick_run(after))
  report = findings.compare(baseline, current, Options { ..stated, skipped_rules: Set.of(["s"]) })
  for kept in report.refreshed().warnings.filter(is_slow) {
    was = Snapshot { ..baseline, warnings: [baseline.warnings[kept.column]] }
    expect findings.compare(was, Snapshot { ..current, warnings: [kept] }, stated).new == []
  }
}

// What the rule s finds, if it goes by nothing but how a line reads.
fn checked_by_content(project: Project) -> Project {
  mark = Mark { rule: "s", message: "", column: 0 }
  with_marks(project, line => if projects.squeezed(line.text) is "except" | "f(a,b)" {
    [mark]
  } else {
    []
  })
}

// Where the new warnings are, without saying which of several like ones it is.
fn new_lines(report: Report, project: Project) -> List<(Text, Text)> {
  report.new.map(w => (w.path, projects.squeezed(projects.line_of(project, w)))).sorted()
}

// No edited line is alike enough here, since a quick run can't tell whether it has the warning.
test "a quick refresh changes nothing at night, for a rule that goes by the line" (seed: u32) {
  var rng = random.new(seed)
  for _ in 0..3 {
    (was, now) = some_change(edit rng)
    (baseline, after) = (given(edit rng, checked_by_content(was)), checked_by_content(now))
    options = Options { ..some_options(edit rng), min_line_likeness: 100 }
    direct =
      findings.compare(baseline, snapshot_of(after), Options { ..options, skipped_rules: Set() })
    refreshed = findings.compare(baseline, snapshot_of(quick_run(after)), options).refreshed()
    night = findings.compare(refreshed, snapshot_of(after), Options { min_line_likeness: 100 })
    expect new_lines(night, after) == new_lines(direct, after)
  }
}
