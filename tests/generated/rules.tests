// The rules in NOTES.md, tried on generated projects.
import findings { Snapshot }
import random
import ./projects {
  Line, Mark, Project, compared, line_of, paths, pick, pool, snapshot_of, some_lines, some_marks,
  some_project, with_inserted,
}

test "each warning is in one group, and a match is in one rule, and one text unless it moved" (
  seed: u32,
) {
  var rng = random.new(seed)
  (baseline, current) = (snapshot_of(some_project(edit rng)), snapshot_of(some_project(edit rng)))
  report = findings.compare(baseline, current)
  expect (report.fixed + report.persisting.map(m => m.before)).sorted()
    == baseline.warnings.sorted()
  expect (report.new + report.persisting.map(m => m.after)).sorted() == current.warnings.sorted()
  expect report.new.is_sorted() and report.fixed.is_sorted()
  expect report.persisting.map(m => m.after).is_sorted()
  expect report.persisting.all(found => found.before.rule == found.after.rule)
  within_texts = report.persisting.filter(found => found.evidence is not :move(_, _))
  for found in within_texts {
    expect found.after.path == (report.renames().get(found.before.path) else found.before.path)
    expect within_texts.all(
      other => (other.before.path == found.before.path) == (other.after.path == found.after.path)
    )
  }
}

test "no warning looks new after any lines are inserted, even copies" (seed: u32) {
  var rng = random.new(seed)
  before = some_project(edit rng)
  after = with_inserted(edit rng, before, (edit dice, _) => Line { text: pick(edit dice, pool) })
  report = compared(before, after)
  expect report.new == [] and report.fixed == []
}

test "just the warnings on inserted lines are new, and the rest keep their positions" (seed: u32) {
  var rng = random.new(seed)
  before = some_project(edit rng)
  after = with_inserted(edit rng, before, (edit dice, _) => Line {
    text: "f(a, b, inserted)",
    marks: some_marks(edit dice),
  })

  report = compared(before, after)
  inserted = snapshot_of(after).warnings.filter(w => line_of(after, w).contains("inserted"))
  expect report.new == inserted.sorted()
  expect report.persisting.map(m => m.before) == snapshot_of(before).warnings.sorted()
  expect report.persisting.all(m => m.evidence is :position(_))
}

test "unrelated lines change no verdict, whatever else was edited" (seed: u32) {
  var rng = random.new(seed)
  before = Project.of_pairs([("a", some_lines(edit rng))])
  edited = Project.of_pairs([(pick(edit rng, paths), some_lines(edit rng))])
  padded =
    with_inserted(edit rng, edited, (edit dice, _) => Line { text: "inserted {dice.below(3)}" })

  // If a text without a word is renamed and gains one, that has to be stated.
  var options = findings.Options {}
  if projects.worded_lines(before["a"]).is_empty() { options.renames["a"] = edited.keys()[0] }

  plain = findings.compare(snapshot_of(before), snapshot_of(edited), options)
  report = findings.compare(snapshot_of(before), snapshot_of(padded), options)
  expect report.fixed == plain.fixed
  expect report.new.map(w => (line_of(padded, w), w.rule, w.message))
    == plain.new.map(w => (line_of(edited, w), w.rule, w.message))
}

test "no warning looks new after a folder is moved" (seed: u32) {
  var rng = random.new(seed)
  before = some_project(edit rng)
  after = Project.of(before.keys(), path => ("moved/{path}", before[path]))
  report = compared(before, after)
  expect report.new == [] and report.fixed == []
}

test "what was new is still new after a refresh, and nothing else is" (seed: u32) {
  var rng = random.new(seed)
  (baseline, current) = (snapshot_of(some_project(edit rng)), snapshot_of(some_project(edit rng)))
  report = findings.compare(baseline, current)
  again = findings.compare(report.refreshed(), current)
  expect again.new == report.new and again.fixed == []
  expect again.refreshed() == report.refreshed()
  expect findings.compare(report.refreshed_admitting(_ => true), current).new == []
}

fn shuffled(edit rng: random.Rng, snapshot: Snapshot) -> Snapshot {
  var warnings = copy snapshot.warnings, order = snapshot.texts.keys()
  rng.shuffle(edit warnings)
  rng.shuffle(edit order)
  Snapshot { warnings, texts: Map.of(order, path => (path, snapshot.texts[path])) }
}

test "the order of the input decides nothing" (seed: u32) {
  var rng = random.new(seed)
  (baseline, current) = (snapshot_of(some_project(edit rng)), snapshot_of(some_project(edit rng)))
  report = findings.compare(baseline, current)
  other = findings.compare(shuffled(edit rng, baseline), shuffled(edit rng, current))
  expect (other.new, other.persisting, other.fixed) == (report.new, report.persisting, report.fixed)
}

test "any snapshots give a report or are refused" (
  baseline: Snapshot,
  current: Snapshot,
  options: findings.Options,
) {
  report = findings.compare(baseline, current, options) catch _ { return }
  expect report.new.size + report.persisting.size == current.warnings.size
}

test "any text, with a warning on each line, survives an inserted line" (text: Text) {
  lines = text.trim_prefix("\u{feff}")
    .lines()
    .map(line => Line { text: line, marks: [Mark { rule: "r", message: "", column: 0 }] })

  before = Project.of_pairs([("a", [Line { text: "top" }] + lines)])
  after = Project.of_pairs([("a", [Line { text: "top" }, Line { text: "inserted" }] + lines)])
  expect compared(before, after).new == []
}
