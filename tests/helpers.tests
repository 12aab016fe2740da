import findings { Options, Report, Snapshot, Warning }

pub const moves_off = Options { min_moved_witnesses: none }

// Builds a snapshot from texts whose lines are separated by slashes, and carry their own warnings.
// "top / x = 1 !unused:x !style" has two lines. The second is "x = 1", with a warning from the rule
// "unused" whose message is "x", and one from "style". Each line ends with a newline, so "" is a
// text with one blank line.
pub fn marked_texts(texts: [(Str, Str)]) -> Snapshot {
  var snapshot = Snapshot {}
  for (path, marked_text) in texts {
    var text = ""
    for index, marked_line in marked_text.split_text(" / ").list() {
      pieces = marked_line.split_text(" !").list()
      text.add("{pieces[0]}\n")
      for mark in pieces[1..] {
        (rule, message) = mark.cut(':')
        snapshot.warnings.push(Warning { path, line: index + 1, rule, message: message else "" })
      }
    }

    snapshot.texts[path] = text
  }

  snapshot
}

// A snapshot of one such text, at the path a.
pub fn marked(text: Str) -> Snapshot { marked_texts([("a", text)]) }

// Lists a report's groups by line, as in "new 3, 1->2 content, fixed 4".
pub fn summary(report: Report) -> Text {
  var parts = report.new.map(warning => "new {warning.line}")
  for found in report.persisting {
    pass = match found.evidence {
      :position(_) => "position"
      :content(_) => "content"
      :move(_, _) => "move"
      :surroundings(_) => "surroundings"
    }

    parts.push("{found.before.line}->{found.after.line} {pass}")
  }

  parts.append(report.fixed.map(warning => "fixed {warning.line}"))
  parts.append(report.skipped.map(warning => "skipped {warning.line}"))
  parts.join(", ")
}

// Compares two versions of one marked text.
pub fn outcome(before: Str, after: Str) -> Text {
  summary(findings.compare(marked(before), marked(after)))
}
