// Rule 7, on generated projects whose texts are edited, and copied or merged into each other.
import findings { Options, Report }
import random
import ../helpers { moves_off }
import ./projects {
  Line, Project, keeps_enough_and_a_warning, paths, pick, reworked, snapshot_of, worded_lines,
}

// Deletes or edits each text, and then pastes whole old texts under used and unused paths.
fn mixed_up(edit rng: random.Rng, before: Project) -> Project {
  var after = Project()
  for path, lines in before {
    if rng.below(4) > 0 { after[path] = reworked(edit rng, lines) }
  }

  for _, lines in before {
    for _ in 0..rng.below(3) {
      edit target = after.get_or_insert(pick(edit rng, paths + ["copy"]), [])
      at = rng.below(target.size + 1)
      target = target[..at] + lines + target[at..]
    }
  }

  after
}

fn only(project: Project, path: Text) -> findings.Snapshot {
  snapshot_of(Project.of_pairs([(path, project[path])]))
}

fn check_same_verdicts(path: Text, report: Report, alone: Report) {
  expect report.new.filter(warning => warning.path == path) == alone.new
  expect report.fixed.filter(warning => warning.path == path) == alone.fixed
  expect report.persisting.filter(found => found.after.path == path) == alone.persisting
}

// That's apart from moves, which change no rename.
test "a text that keeps enough lines and a warning is judged as if it were alone" (seed: u32) {
  var rng = random.new(seed)
  for _ in 0..10 {
    before = projects.some_project(edit rng)
    after = mixed_up(edit rng, before)
    options = Options { ..moves_off, min_text_likeness: [0, 25, 50, 50, 75, 100][rng.below(6)] }
    report = findings.compare(snapshot_of(before), snapshot_of(after), options)
    with_moves = Options { ..options, min_moved_witnesses: 1 + rng.below(3) }
    expect findings.compare(snapshot_of(before), snapshot_of(after), with_moves).renames()
      == report.renames()
    for path, was in before {
      now = after.get(path) else continue
      if not keeps_enough_and_a_warning(now, was, options.min_text_likeness) { continue }
      expect not report.renames().any((from, to) => from == path or to == path)
      check_same_verdicts(path, report, findings.compare(only(before, path), only(after, path)))
    }
  }
}

// Many of its texts have just a line or two, and some have no word.
fn some_small_texts(edit rng: random.Rng) -> Project {
  var project = Project()
  for path in paths + ["c", "d"] {
    if rng.below(4) == 0 { continue }
    project[path] = copy projects.some_lines(edit rng).first_items(1 + rng.below(5))
  }

  project
}

fn shared_lines(was: [Line], now: [Line]) -> Size {
  worded_lines(was).intersection(worded_lines(now)).size
}

test "a text that went nowhere only loses its path to one with more lines there" (seed: u32) {
  var rng = random.new(seed)
  for _ in 0..10 {
    (before, after) = (some_small_texts(edit rng), some_small_texts(edit rng))
    options = Options { min_text_likeness: [0, 25, 50, 50, 75, 100][rng.below(6)] }
    renames = findings.compare(snapshot_of(before), snapshot_of(after), options).renames()
    for old_path, path in renames {
      expect not worded_lines(before[old_path]).is_empty() or worded_lines(after[path]).is_empty()
      if before.has(path) and not renames.has(path) {
        expect shared_lines(before[old_path], after[path]) > shared_lines(before[path], after[path])
      }
    }
  }
}

test "a deleted text only matters to an edited one if it has more lines there" (seed: u32) {
  var rng = random.new(seed)
  for _ in 0..10 {
    (was, now) = (projects.some_lines(edit rng), projects.some_lines(edit rng))
    small =
      projects.some_lines(edit rng).first_items(rng.below(4)).map(line => Line { text: line.text })
    (before, after) =
      (Project.of_pairs([("a", was), ("gone", small)]), Project.of_pairs([("a", now)]))
    report = projects.compared(before, after)
    (own, rival) = (shared_lines(was, now), shared_lines(small, now))
    if rival <= own or 2 * rival < worded_lines(small).size {
      expect report.renames().is_empty()
      check_same_verdicts("a", report, findings.compare(only(before, "a"), only(after, "a")))
    } else if 2 * own < worded_lines(was).size {
      expect report.renames().get("gone") == "a"
    }
  }
}
