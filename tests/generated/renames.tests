// Rule 6, on generated projects whose texts take each other's paths.
import findings { Options, Snapshot }
import random
import ./projects { Line, Project, paths, snapshot_of, squeezed, with_inserted, worded_lines }

// Gives each text a path, which may be its own, another text's or one that's unused.
fn some_moves(edit rng: random.Rng, project: Project) -> Map<Text, Text> {
  var targets = paths + ["c", "dir/b"]
  rng.shuffle(edit targets)
  Map.of(project.keys(), path => (path, targets.pop() else panic("too few paths")))
}

fn moved(project: Project, moves: Map<Text, Text>) -> Project {
  Map.of(project.keys(), path => (moves[path], project[path]))
}

fn has_every_line(now: [Line], was: [Line]) -> Bool {
  was.all(line => now.any(other => squeezed(other.text) == squeezed(line.text)))
}

// States some of the moves. Those always include a move whose old path still has every line of the
// old text, or enough of them and one of its warnings, as a text does when it stayed. They also
// include the move of a text that gained its first word.
fn some_stated(
  edit rng: random.Rng,
  before: Project,
  after: Project,
  moves: Map<Text, Text>,
) -> Options {
  var options = Options {}
  for old_path, path in moves {
    looks_kept = after.get(old_path) is some(now)
      and (has_every_line(now, before[old_path])
        or projects.keeps_enough_and_a_warning(now, before[old_path], options.min_text_likeness))
    is_filled =
      worded_lines(before[old_path]).is_empty() and not worded_lines(after[path]).is_empty()
    if ((looks_kept or is_filled) and path != old_path) or rng.below(4) == 0 {
      options.renames[old_path] = path
    }
  }

  options
}

test "no warning looks new after texts are renamed, even to each other's paths" (seed: u32) {
  var rng = random.new(seed)
  for _ in 0..5 {
    before = projects.some_project(edit rng)
    moves = some_moves(edit rng, before)
    var after = moved(before, moves)
    for path in paths {
      if not after.has(path) and rng.below(2) == 0 {
        after[path] = projects.some_lines(edit rng).map(line => Line { text: line.text })
      }
    }

    if rng.below(2) == 0 {
      after =
        with_inserted(edit rng, after, (edit dice, _) => Line { text: "inserted {dice.below(9)}" })
    }

    options = some_stated(edit rng, before, after, moves)
    report = findings.compare(snapshot_of(before), snapshot_of(after), options)
    expect report.new == [] and report.fixed == []
  }
}

test "a rename from a path that the baseline doesn't know changes nothing" (seed: u32) {
  var rng = random.new(seed)
  (before, after) = (projects.some_project(edit rng), projects.some_project(edit rng))
  baseline = Snapshot { ..snapshot_of(before), other_paths: Set.of(["clean"]) }
  var targets = paths + ["c"], known = Options {}, all = Options {}
  rng.shuffle(edit targets)
  for at, old_path in paths + ["clean"] {
    if rng.below(2) == 0 { continue }
    all.renames[old_path] = targets[at]
    if before.has(old_path) or old_path == "clean" { known.renames[old_path] = targets[at] }
  }

  // That's unless it's the next step of one that's followed.
  for _ in paths {
    for path in known.renames.values() {
      if not after.has(path) and all.renames.get(path) is some(next) { known.renames[path] = next }
    }
  }

  report = findings.compare(baseline, snapshot_of(after), all)
  plain = findings.compare(baseline, snapshot_of(after), known)
  expect (report.new, report.persisting, report.fixed) == (plain.new, plain.persisting, plain.fixed)
  expect report.renames() == plain.renames()
}

// Each rename goes through up to three paths of its own, and the steps are in any order.
fn in_steps(edit rng: random.Rng, renames: Map<Text, Text>) -> Map<Text, Text> {
  var steps = List<(Text, Text)>()
  for old_path, path in renames {
    stops = [old_path] + List.filled_by(rng.below(4), at => "{old_path} on its way {at}") + [path]
    for at in 1..stops.size { steps.push((stops[at - 1], stops[at])) }
  }

  rng.shuffle(edit steps)
  Map.of_pairs(steps)
}

test "stating renames in steps gives the same report as stating them in one" (seed: u32) {
  var rng = random.new(seed)
  (before, after) = (projects.some_project(edit rng), projects.some_project(edit rng))
  var current = snapshot_of(after), options = Options {}
  if rng.below(2) == 0 {
    options.skipped_rules.add("s")
    current.warnings.retain(warning => warning.rule != "s")
  }

  // Some of these are from a path that the baseline lacks, or to one that's gone.
  var targets = paths + ["c"]
  rng.shuffle(edit targets)
  for at, old_path in paths {
    if rng.below(3) > 0 { options.renames[old_path] = targets[at] }
  }

  baseline = projects.given(edit rng, before)
  plain = findings.compare(baseline, current, options)
  report = findings.compare(baseline, current, Options {
    ..options,
    renames: in_steps(edit rng, options.renames),
  })

  expect (report.new, report.persisting, report.fixed) == (plain.new, plain.persisting, plain.fixed)
  expect (report.skipped, report.renames()) == (plain.skipped, plain.renames())
  expect report.refreshed() == plain.refreshed()
}

test "a refresh loses nothing when a folder's move is stated again" (seed: u32) {
  var rng = random.new(seed)
  before = projects.some_project(edit rng)
  options = Options { renames: Map.of(before.keys(), path => (path, "moved/{path}")) }
  after =
    Project.of(before.keys(), path => ("moved/{path}", projects.reworked(edit rng, before[path])))
  report = findings.compare(snapshot_of(before), snapshot_of(after), options)
  again = findings.compare(report.refreshed(), snapshot_of(after), options)
  expect again.new == report.new and again.fixed == []
  expect again.refreshed() == report.refreshed()
}
