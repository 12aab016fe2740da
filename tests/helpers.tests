import findings { Options, Report, Snapshot, Warning }
import json

pub const moves_off = Options { min_moved_witnesses: none }

pub fn stating(renames: [(Text, Text)]) -> Options { Options { renames: Map.of_pairs(renames) } }

pub fn skipping(rules: [Text]) -> Options { Options { skipped_rules: Set.of(rules) } }

// Compares a quick run, in which the slow rule s was skipped.
pub fn quick(baseline: Snapshot, current: Snapshot) -> Report {
  findings.compare(baseline, current, skipping(["s"]))
}

// Builds a snapshot from texts whose lines are separated by slashes, and carry their own warnings.
// "top / x = 1 !unused:x !style" has two lines. The second is "x = 1", with a warning from the rule
// "unused" whose message is "x", and one from "style". Each line ends with a newline, so "" is a
// text with one blank line.
pub fn marked_texts(texts: [(Str, Str)]) -> Snapshot {
  var snapshot = Snapshot {}
  for (path, marked_text) in texts {
    var text = ""
    for index, marked_line in marked_text.split_text(" / ").list() {
      pieces = marked_line.split_text(" !").list()
      text.add("{pieces[0]}\n")
      for mark in pieces[1..] {
        (rule, message) = mark.cut(':')
        snapshot.warnings.push(Warning { path, line: index + 1, rule, message: message else "" })
      }
    }

    snapshot.texts[path] = text
  }

  snapshot
}

// A snapshot of one such text, at the path a.
pub fn marked(text: Str) -> Snapshot { marked_texts([("a", text)]) }

// Spells out a report, as in "renamed b->c, new 3, 1->2 content, 8->c:2 move with 3, fixed b:4". A
// line is in the text at the path a, unless another is named, and a move has its witnesses.
pub fn summary(report: Report) -> Text {
  var parts = report.renames().map((old_path, path) => "renamed {old_path}->{path}")
  parts.append(report.new.map(warning => "new {place(warning)}"))
  for found in report.persisting {
    pass = match found.evidence {
      :position(_) => "position"
      :content(_) => "content"
      :move(_, witnesses) => "move with {witnesses}"
      :surroundings(_) => "surroundings"
    }

    parts.push("{place(found.before)}->{place(found.after)} {pass}")
  }

  parts.append(report.fixed.map(warning => "fixed {place(warning)}"))
  parts.append(report.skipped.map(warning => "skipped {place(warning)}"))
  parts.join(", ")
}

fn place(warning: Warning) -> Text {
  if warning.path == "a" { "{warning.line}" } else { "{warning.path}:{warning.line}" }
}

// Compares two versions of one marked text.
pub fn outcome(before: Str, after: Str) -> Text {
  summary(findings.compare(marked(before), marked(after)))
}

// A snapshot as a refresh has it, if each of the slow rule's warnings is on an edited line.
pub fn edited(snapshot: Snapshot) -> Snapshot {
  Snapshot { ..snapshot, on_edited_lines: Set.of(snapshot.warnings.filter(w => w.rule == "s")) }
}

// The baseline after some quick runs, each with a refresh that's saved and loaded again.
pub fn after_runs(before: Str, runs: [Snapshot]) -> Snapshot {
  var baseline = marked(before)
  for current in runs {
    baseline = json.decode<Snapshot>(json.encode(quick(baseline, current).refreshed()))
  }

  baseline
}

// The verdicts of a run that skips no rule.
pub fn night(baseline: Snapshot, lines: Str) -> Text {
  summary(findings.compare(baseline, marked(lines)))
}
