// Moves, on generated projects whose code is cut and pasted between texts.
import findings { Match, Options, Report, Snapshot, Warning }
import random
import ../helpers { moves_off }
import ./projects {
  Line, Project, given, paths, pick, snapshot_of, some_change, squeezed, words_in,
}

// A slow model of what README.md and NOTES.md say of moves, for comparisons in which no rename is
// stated.
data Model { baseline: Snapshot, current: Snapshot, renames: Map<Text, Text> }

fn lines_of(snapshot: Snapshot, path: Str) -> List<Text> {
  snapshot.texts[path].lines().map(line => "{line}")
}

fn has_line(lines: [Text], line: Str) -> Bool {
  lines.any(other => squeezed(other) == squeezed(line))
}

fn Model.successor(self, old_path: Text) -> Text? {
  if @renames.get(old_path) is some(path) { return path }
  if @current.has_path(old_path) and not @renames.values().has(old_path) { old_path } else { none }
}

fn Model.has_left(self, old_path: Text, line: Str) -> Bool {
  path = @successor(old_path) else return true
  @current.texts.has(path) and not has_line(lines_of(@current, path), line)
}

fn Model.already_had(self, path: Text, line: Str) -> Bool {
  @baseline.texts.keys()
    .any(old_path => @successor(old_path) == path and has_line(lines_of(@baseline, old_path), line))
}

fn witnesses_among(lines: [Text], text: [Text]) -> List<Text> {
  lines.filter(
    line => not words_in(line).is_empty()
      and text.count(other => squeezed(other) == squeezed(line)) == 1
  )
}

// This is 0 for two warnings that can't be a move.
fn Model.moved_witnesses(self, before: Warning, after: Warning) -> Int {
  (was, now) = (lines_of(@baseline, before.path), lines_of(@current, after.path))
  if @successor(before.path) == after.path
      or before.rule != after.rule
      or squeezed(was[before.line - 1]) != squeezed(now[after.line - 1])
      or before.message.trim_chars(digits) != after.message.trim_chars(digits) {
    return 0
  }

  above = witnesses_among(was[..before.line - 1], was)
    .last_items(5)
    .filter(line => has_line(now[..after.line - 1], line))
  below = witnesses_among(was[before.line..], was)
    .first_items(5)
    .filter(line => has_line(now[after.line..], line))
  (above + witnesses_among([was[before.line - 1]], was) + below).count(
    line => @has_left(before.path, line) and not @already_had(after.path, line)
  )
}

const digits = ascii_set("0123456789")

// Goes through every pair from the best down, and takes it if both warnings are still free.
fn Model.moves(
  self,
  olds: [Warning],
  news: [Warning],
  needed: Int,
) -> List<(Warning, Warning, Int)> {
  var offers = List<(Int, Bool, Bool, Int, Int)>()
  for old_at, before in olds {
    for at, after in news {
      witnesses = @moved_witnesses(before, after)
      if witnesses < needed { continue }
      offers.push(
        (-witnesses, before.message != after.message, before.column != after.column, at, old_at)
      )
    }
  }

  var taken = List<(Int, Int, Int)>()
  for (minus_witnesses, _, _, at, old_at) in offers.sorted() {
    if taken.all(pair => pair.0 != old_at and pair.1 != at) {
      taken.push((old_at, at, -minus_witnesses))
    }
  }

  taken.map(((old_at, at, witnesses)) => (olds[old_at], news[at], witnesses)).sorted()
}

fn moves_in(report: Report) -> List<(Warning, Warning, Int)> {
  var moves = List<(Warning, Warning, Int)>()
  for found in report.persisting {
    if found.evidence is :move(_, witnesses) { moves.push((found.before, found.after, witnesses)) }
  }

  moves.sorted()
}

fn is_unedited_in_its_text(found: Match) -> Bool { found.evidence is :position(_) | :content(_) }

test "the moves are the best pairs among what position and content leave" (seed: u32) {
  var rng = random.new(seed)
  for _ in 0..3 {
    (before, after) = some_change(edit rng)
    (baseline, current) = (given(edit rng, before), given(edit rng, after))
    needed = 1 + rng.below(5)
    report = findings.compare(baseline, current, Options { min_moved_witnesses: needed })
    later = report.persisting.filter(found => not is_unedited_in_its_text(found))
    olds = (report.fixed + later.map(found => found.before)).sorted()
    news = (report.new + later.map(found => found.after)).sorted()
    model = Model { baseline, current, renames: report.renames() }
    expect moves_in(report) == model.moves(olds, news, needed)
    expect report.moves().sum(moved => moved.warnings) == moves_in(report).size
  }
}

// What position and content matched, without saying which of several like warnings it was.
fn kinds_kept(report: Report, current: Project) -> List<(Text, Text, Text)> {
  kept = report.persisting.filter(is_unedited_in_its_text).map(found => found.after)
  kept.map(w => (w.path, w.rule, squeezed(projects.line_of(current, w)))).sorted()
}

test "moves change no rename, and take no match from position or content" (seed: u32) {
  var rng = random.new(seed)
  (before, after) = some_change(edit rng)
  (baseline, current) = (snapshot_of(before), snapshot_of(after))
  report = findings.compare(baseline, current, Options { min_moved_witnesses: 1 + rng.below(3) })
  plain = findings.compare(baseline, current, moves_off)
  expect report.renames() == plain.renames() and plain.moves() == []
  expect kinds_kept(report, after) == kinds_kept(plain, after)
}

test "a text that still has all of its lines excuses nothing in its copies" (seed: u32) {
  var rng = random.new(seed)
  var (before, after) = some_change(edit rng)
  after["a"] = before["a"].map(line => Line { text: line.text })
  after["copy"] = before["a"]
  report =
    findings.compare(snapshot_of(before), snapshot_of(after), Options { min_moved_witnesses: 1 })
  expect report.persisting.all(found => found.before.path != "a")
}

test "a refresh keeps each moved warning, and admits no other" (seed: u32) {
  var rng = random.new(seed)
  (before, after) = some_change(edit rng)
  report = projects.compared(before, after)
  again = findings.compare(report.refreshed(), snapshot_of(after))
  expect again.new == report.new and again.fixed == [] and again.moves() == []
}

// A function with a name and three lines of its own, among lines that every function has.
fn some_function(edit rng: random.Rng, name: Int) -> List<Line> {
  var lines = List.filled_by(3, at => Line { text: "step {name} {at}" })
  for _ in 0..rng.below(4) {
    lines.insert(rng.below(lines.size + 1), Line { text: pick(edit rng, ["", "}", "pass"]) })
  }

  marks = [projects.Mark { rule: "r", message: "", column: 0 }]
  lines.insert(rng.below(lines.size + 1), Line { text: "except", marks })
  lines
}

// `pass` is there twice, so that it's never a witness.
fn top(path: Str) -> List<Line> { ["text {path}", "pass", "pass"].map(text => Line { text }) }

// Some texts give half of their functions to the others, or to a new one. None both gives and gets,
// since content comes first, and would pair a function that left with one that arrived.
fn functions_moved(edit rng: random.Rng) -> (Project, Project) {
  cut = 1 + rng.below(paths.size)
  (sources, targets) = (paths[..cut], paths[cut..] + ["c"])
  var before = Project(), kept = Map<Text, List<List<Line>>>(), moving = List<List<Line>>()
  for path in paths {
    before[path] = top(path)
    kept[path] = []
  }

  for name in 0..rng.below(12) {
    (path, function) = (pick(edit rng, paths), some_function(edit rng, name))
    before[path].extend(function)
    if sources.has(path) and rng.below(2) == 0 {
      moving.push(function)
    } else {
      kept[path].push(function)
    }
  }

  for function in moving {
    edit functions = kept.get_or_insert(pick(edit rng, targets), [])
    functions.insert(rng.below(functions.size + 1), function)
  }

  (before, Project.of(kept.keys(), path => (path, top(path) + kept[path].flat_map(f => f))))
}

test "unrelated lines change no move, and make no more warnings new" (seed: u32) {
  var rng = random.new(seed)
  options = Options { renames: Map.of(paths, path => (path, path)) }
  for _ in 0..5 {
    (before, after) = functions_moved(edit rng)
    padded = projects.with_inserted(edit rng, after, (edit dice, _) => Line {
      text: pick(edit dice, ["", "}", "pass", "inserted"]),
    })

    plain = findings.compare(snapshot_of(before), snapshot_of(after), options)
    report = findings.compare(snapshot_of(before), snapshot_of(padded), options)
    expect report.new.map(warning => warning.path) == plain.new.map(warning => warning.path)
    expect moves_in(report).map(((was, now, witnesses)) => (was, now.path, witnesses))
      == moves_in(plain).map(((was, now, witnesses)) => (was, now.path, witnesses))
  }
}
