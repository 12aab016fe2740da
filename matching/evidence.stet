// A match between two warnings, and the reason for it.
import json { Json }
import ./snapshot { Warning }

// The old warning `before` excuses the current warning `after`.
pub data Match { before: Warning, after: Warning, evidence: Evidence }

pub Match is Json
pub Evidence is Json

pub type Evidence =
  // A line of the same text has the same content, which is given without its white space.
  | content(Text)

pub Evidence is Shown {
  fn text(self) -> Text {
    match self {
      :content(_) => "a line with the same content"
    }
  }
}
