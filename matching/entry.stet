// A warning, with all that the passes need to know about its line.
import ./alignment { Alignment, Place }
import ./lines { Lines }
import ./snapshot { Snapshot, Warning }

pub data Entry {
  warning: Warning,
  content: Text,
  // This is none if the other version of the text has no warning to match.
  place: Place?,
}

// Warnings of one kind are from the same rule, in the same text, on lines that read the same.
pub data Kind { path: Text, rule: Text, content: Text }

pub fn Entry.kind(self) -> Kind {
  Kind { path: @warning.path, rule: @warning.rule, content: @content }
}

pub data Entries { baseline: List<Entry>, current: List<Entry> }

// Looks up each warning's line. The warnings are sorted, so that the order in which a checker
// reports them decides no tie.
pub fn locate(baseline: Snapshot, current: Snapshot) -> Entries {
  old_texts = snapshot.warned_texts(baseline, :baseline)
  new_texts = snapshot.warned_texts(current, :current)

  var alignments = Map<Text, Alignment>()
  for path, before in old_texts {
    after = new_texts.get(path) else continue
    alignments[path] = alignment.align(before, after)
  }

  Entries {
    baseline: baseline.warnings.sorted().map(warning => {
      place = alignments.get(warning.path).map(aligned => aligned.before[warning.line])
      Entry(warning, old_texts[warning.path], place)
    }),
    current: current.warnings.sorted().map(warning => {
      place = alignments.get(warning.path).map(aligned => aligned.after[warning.line])
      Entry(warning, new_texts[warning.path], place)
    }),
  }
}

fn Entry.new(warning: Warning, lines: Lines, place: Place?) -> Entry {
  Entry { warning, content: lines.content(warning.line), place }
}
