// Checks the evidence of each match against the two texts, on generated projects.
import findings { EditedLine, Match, Options, Snapshot, Warning }
import random
import ./projects { Line, pick, pool, reworked, snapshot_of, some_project, squeezed, words_in }

// Both versions of a match's text. The ends have lines of their own, so an index is a line number.
data Versions { before: List<Text>, after: List<Text> }

const top = "top of the text"
const bottom = "bottom of the text"

fn numbered(snapshot: Snapshot, path: Str) -> List<Text> {
  ["{top}"] + snapshot.texts[path].lines().map(line => "{line}") + ["{bottom}"]
}

fn shown(line: Str) -> Str {
  if line == top or line == bottom { "" } else { line }
}

fn copies(lines: [Text], line: Str) -> Int {
  lines.count(other => squeezed(other) == squeezed(line))
}

fn Versions.is_landmark(self, line: Str) -> Bool {
  not words_in(line).is_empty() and copies(@before, line) == 1 and copies(@after, line) == 1
}

// Whether a current line is a landmark or a copy of one, which is on the same side of the match in
// both versions, with no landmark between.
fn Versions.is_beside(self, found: Match, line: Int) -> Bool {
  text = @after[line]
  old_line = @before.find_where(other => squeezed(other) == squeezed(text)) else return false
  passed = between(@before, old_line, found.before.line) + between(@after, line, found.after.line)
  not words_in(text).is_empty()
    and copies(@before, text) == 1
    and (old_line - found.before.line).sign() == (line - found.after.line).sign()
    and not passed.any(other => @is_landmark(other))
}

fn between(lines: [Text], a: Int, b: Int) -> List<Text> {
  if a == b { [] } else { copy lines[min(a, b) + 1..max(a, b)] }
}

fn likeness(a: Str, b: Str) -> Int {
  total = words_in(a).size + words_in(b).size
  var unshared = words_in(b), shared = 0
  for word in words_in(a) {
    at = unshared.find(word) else continue
    _ = unshared.remove(at)
    shared += 2
  }

  if total == 0 { 100 } else { 100 * shared / total }
}

fn without_numbers(message: Str) -> List<Text> {
  words_in(message).filter(word => word.to_int() is none)
}

fn check_edited(found: Match, edited: EditedLine, texts: Versions, options: Options) {
  expect edited.was.value == texts.before[found.before.line]
  expect edited.now.value == texts.after[found.after.line]
  expect squeezed(edited.was) != squeezed(edited.now)
  expect edited.likeness == likeness(edited.was, edited.now)
  expect edited.likeness >= options.min_line_likeness
  expect without_numbers(found.before.message) == without_numbers(found.after.message)
  expect edited.line_above is not none or edited.line_below is not none
  if edited.line_above is some(line) {
    expect line < found.after.line and texts.is_beside(found, line)
  }

  if edited.line_below is some(line) {
    expect line > found.after.line and texts.is_beside(found, line)
  }
}

fn check_evidence(found: Match, texts: Versions, options: Options) {
  (was, now) = (texts.before[found.before.line], texts.after[found.after.line])
  match found.evidence {
    :position(shift) => {
      expect squeezed(was) == squeezed(now) and found.before.line + shift == found.after.line
    }
    :content(written) => expect squeezed(was) == squeezed(now) and written.value == shown(now)
    :move(written, witnesses) => {
      expect squeezed(was) == squeezed(now) and written.value == now
      expect without_numbers(found.before.message) == without_numbers(found.after.message)
      expect options.min_moved_witnesses is some(needed) and witnesses >= needed
    }
    :surroundings(edited) => check_edited(found, edited, texts, options)
  }
}

// Adds a warning about the whole text to some texts, and one about the end to some.
fn with_ends_warned(edit rng: random.Rng, take snapshot: Snapshot) -> Snapshot {
  for path in snapshot.texts.keys() {
    for line in [0, snapshot.texts[path].lines().size + 1] {
      if rng.below(3) == 0 { snapshot.warnings.push(Warning { path, line, rule: "r" }) }
    }
  }

  snapshot
}

test "the evidence of each match is true of its two lines" (seed: u32) {
  var rng = random.new(seed)
  for _ in 0..10 {
    before = some_project(edit rng)
    folder = pick(edit rng, ["", "moved/"])
    edited = Map.of(before.keys(), path => ("{folder}{path}", reworked(edit rng, before[path])))
    after = projects.with_inserted(edit rng, edited, (edit dice, _) => Line {
      text: pick(edit dice, pool),
      marks: projects.some_marks(edit dice),
    })

    baseline = with_ends_warned(edit rng, snapshot_of(before))
    current = with_ends_warned(edit rng, snapshot_of(after))
    options = Options { min_line_likeness: [0, 50, 66, 67, 100][rng.below(5)] }
    report = findings.compare(baseline, current, options)
    for found in report.persisting {
      texts = Versions {
        before: numbered(baseline, found.before.path),
        after: numbered(current, found.after.path),
      }

      check_evidence(found, texts, options)
    }

    // The positions come from one diff of each text, so they neither cross nor meet.
    kept = report.persisting.filter(found => found.evidence is :position(_))
    for a in kept {
      for b in kept.filter(other => other.after.path == a.after.path) {
        expect (a.before.line - b.before.line).sign() == (a.after.line - b.after.line).sign()
      }
    }
  }
}
