// Generates projects, and edits them. There are few paths, lines and rules, so that they often
// collide.
import findings { Report, Snapshot, Warning }
import random

pub const paths: List<Text> = ["a", "b", "dir/a"]
const rules: List<Text> = ["r", "s"]
const messages: List<Text> = ["", "x at 1", "x at 2"]

pub const pool: List<Text> = [
  "", "}", "f(a, b)", "  f(a,b)", "f(a, c)", "g(a, c)", "one", "two", "three",
]

// A line knows its own warnings, so a test knows where each one went.
pub data Mark { rule: Text, message: Text, column: Size }
pub data Line { text: Text, marks: List<Mark> = [] }
pub type Project = Map<Text, List<Line>>

pub fn pick(edit rng: random.Rng, choices: [Text]) -> Text { choices[rng.below(choices.size)] }

pub fn some_marks(edit rng: random.Rng) -> List<Mark> {
  List.filled_by(rng.below(3), _ => Mark {
    rule: pick(edit rng, rules),
    message: pick(edit rng, messages),
    column: rng.below(2),
  })
}

pub fn some_lines(edit rng: random.Rng) -> List<Line> {
  List.filled_by(rng.below(10), _ => Line {
    text: pick(edit rng, pool),
    marks: some_marks(edit rng),
  })
}

pub fn some_project(edit rng: random.Rng) -> Project {
  var project = Project()
  for path in paths {
    if rng.below(4) > 0 { project[path] = some_lines(edit rng) }
  }

  project
}

pub fn snapshot_of(project: Project) -> Snapshot {
  var snapshot = Snapshot {}
  for path, lines in project {
    snapshot.texts[path] = lines.map(line => "{line.text}\n").join("")
    for index, line in lines {
      for Mark { rule, message, column } in line.marks {
        snapshot.warnings.push(Warning { path, line: index + 1, column, rule, message })
      }
    }
  }

  snapshot
}

pub fn compared(before: Project, after: Project) -> Report {
  findings.compare(snapshot_of(before), snapshot_of(after))
}

// Inserts some lines into each text. The function is given the text as it was before that.
pub fn with_inserted(
  edit rng: random.Rng,
  project: Project,
  some_line: fn(edit random.Rng, [Line]) -> Line,
  fewest: Size = 0,
  most: Size = 8,
) -> Project {
  var found = copy project
  for path, original in project {
    edit lines = found[path]
    for _ in 0..fewest + rng.below(most - fewest + 1) {
      lines.insert(rng.below(lines.size + 1), some_line(edit rng, original))
    }
  }

  found
}

pub fn line_of(project: Project, warning: Warning) -> Text {
  project[warning.path][warning.line - 1].text
}

// Removes some lines, edits some, changes the warnings of some, and may move a block.
pub fn reworked(edit rng: random.Rng, lines: [Line]) -> List<Line> {
  var found = List<Line>()
  for line in lines {
    match rng.below(8) {
      0 => {}
      1 => found.push(Line { ..line, text: pick(edit rng, pool) })
      2 => found.push(Line { ..line, text: "{line.text} + a" })
      3 => found.push(Line { ..line, marks: some_marks(edit rng) })
      else => found.push(line)
    }
  }

  with_block_moved(edit rng, found)
}

// The block may be empty, or end up where it was.
pub fn with_block_moved(edit rng: random.Rng, lines: [Line]) -> List<Line> {
  cuts = List.filled_by(3, _ => rng.below(lines.size + 1)).sorted()
  lines[..cuts[0]] + lines[cuts[1]..cuts[2]] + lines[cuts[0]..cuts[1]] + lines[cuts[2]..]
}

// Few lines have warnings, so many compete. The others are mostly unique within a text, but are
// often in other texts too.
fn some_code(edit rng: random.Rng) -> List<Line> {
  List.filled_by(rng.below(30), _ => match rng.below(6) {
    0 => Line {
      text: pick(edit rng, ["except", " except", "f(a, b)", "}"]),
      marks: some_marks(edit rng),
    }
    1 => Line { text: pick(edit rng, ["", "}", "pass"]) }
    else => Line { text: "step {rng.below(50)}" }
  })
}

// Cuts or copies some blocks, and pastes each into any text, or into two.
pub fn reshuffled(edit rng: random.Rng, take project: Project) -> Project {
  for _ in 0..=rng.below(4) {
    edit source = project[pick(edit rng, project.keys())]
    cuts = List.filled_by(2, _ => rng.below(source.size + 1)).sorted()
    block = copy source[cuts[0]..cuts[1]]
    if rng.below(5) > 0 { source.remove_range(cuts[0], cuts[1]) }
    for _ in 0..=rng.below(2) {
      pasted = if rng.below(2) == 0 { copy block } else { reworked(edit rng, block) }
      edit target = project.get_or_insert(pick(edit rng, paths + ["c", "d"]), [])
      at = rng.below(target.size + 1)
      target = target[..at] + pasted + target[at..]
    }
  }

  if rng.below(3) == 0 { project.swap_remove(pick(edit rng, paths)) }
  project
}

// Two versions of a project whose code is cut and pasted between texts.
pub fn some_change(edit rng: random.Rng) -> (Project, Project) {
  var before = Project()
  for path in paths { before[path] = some_code(edit rng) }
  after = reshuffled(edit rng, before)
  (before, after)
}

// Half of the time, the texts without a warning are only listed.
pub fn given(edit rng: random.Rng, project: Project) -> Snapshot {
  all = snapshot_of(project)
  if rng.below(2) == 0 { all } else { findings.compare(all, all).refreshed() }
}

// The rest says what README.md and NOTES.md do, without using the package's code.

pub fn squeezed(line: Str) -> Text { line.replace(" ", "") }

// Generated words have no capitals or underscores.
pub fn words_in(line: Str) -> List<Text> {
  line.split_in(separators).list().filter(word => not word.is_empty()).map(word => "{word}")
}

const separators = ascii_set_where(c => c is not 'a'..='z' | '0'..='9')

pub fn worded_lines(lines: [Line]) -> Set<Text> {
  Set.of(lines.map(line => squeezed(line.text)).filter(line => not words_in(line).is_empty()))
}

// Whether a text has this percentage of an old one's telling lines, and one of its warnings.
pub fn keeps_enough_and_a_warning(now: [Line], was: [Line], percent: Int) -> Bool {
  distinct = Set.of(was.map(line => squeezed(line.text))).keys()
  worded = distinct.filter(line => not words_in(line).is_empty())
  telling = if worded.is_empty() { distinct } else { worded }
  kept = telling.count(line => now.any(other => squeezed(other.text) == line))
  100 * kept >= percent * telling.size and warned_lines(now).has_any(warned_lines(was))
}

fn warned_lines(lines: [Line]) -> Set<(Text, Text)> {
  Set.of(lines.flat_map(line => line.marks.map(mark => (mark.rule, squeezed(line.text)))))
}
