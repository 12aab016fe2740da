// A match between two warnings, and the reason for it.
import json { Json }
import ./options { Percent, WitnessCount }
import ./snapshot { Snapshot, Warning, content_under, written_under }
import ./words

// The old warning `before` excuses the current warning `after`.
pub data Match { before: Warning, after: Warning, evidence: Evidence }

pub Match is Json
pub Evidence is Json

// The lines that it quotes are shared between matches, since one long line can have thousands.
pub type Evidence =
  // The line is unchanged, and the edits above it moved it down by this much, or up if negative.
  | position(shift: Int)
  // Another line of the same text has the same content. This is how it's written now.
  | content(Frozen<Text>)
  // The line moved to another text, with this many of its witnesses. This is how it's written now.
  | move(written: Frozen<Text>, witnesses: WitnessCount)
  // The line was edited, but it's still beside the same lines and has many of the same words.
  | surroundings(EditedLine)

pub data EditedLine {
  was: Frozen<Text>,
  now: Frozen<Text>,
  likeness: Percent,
  // The current numbers of the unchanged lines that it's still below and still above. They may be
  // the ends of the text, numbered as in a Warning. If a block was moved, one of them may be none.
  line_above: Size?,
  line_below: Size?,
}

pub Evidence is Shown {
  fn text(self) -> Text {
    match self {
      :position(0) => "the same line"
      :position(shift) =>
        "the same line, {shift.abs()} {if shift > 0 { "lower" } else { "higher" }}"
      :content(_) => "another line with the same content"
      :move(_, witnesses) =>
        "a line that moved from another text, with {witnesses.with_noun("witness", "witnesses")}"
      :surroundings(edited) => "an edited line in the same surroundings, {edited.likeness}% alike"
    }
  }
}

// Whether a match's evidence is true of the two lines that its warnings are on.
pub spec fn Match.is_borne_out(
  self,
  baseline: Snapshot,
  current: Snapshot,
  min_likeness: Int,
) -> Bool {
  opaque

  read_the_same = content_under(baseline, @before) == content_under(current, @after)
  match @evidence {
    :position(shift) => read_the_same and @before.line + shift == @after.line
    :content(written) => read_the_same and written.value == written_under(current, @after)
    :move(written, _) => read_the_same
      and written.value == written_under(current, @after)
      and words.without_numbers(@before.message) == words.without_numbers(@after.message)
    :surroundings(edited) => edited.was.value == written_under(baseline, @before)
      and edited.now.value == written_under(current, @after)
      and edited.likeness >= min_likeness
      and words.without_numbers(@before.message) == words.without_numbers(@after.message)
  }
}
