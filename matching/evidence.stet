// A match between two warnings, and the reason for it.
import json { Json }
import ./snapshot { Warning }

// The old warning `before` excuses the current warning `after`.
pub data Match { before: Warning, after: Warning, evidence: Evidence }

pub Match is Json
pub Evidence is Json

pub type Evidence =
  // The line is unchanged, and the edits above it moved it down by this much, or up if negative.
  | position(shift: Int)
  // Another line of the same text has the same content, which is given without its white space.
  | content(Text)

pub Evidence is Shown {
  fn text(self) -> Text {
    match self {
      :position(0) => "the same line"
      :position(shift) =>
        "the same line, {shift.abs()} {if shift > 0 { "lower" } else { "higher" }}"
      :content(_) => "another line with the same content"
    }
  }
}
