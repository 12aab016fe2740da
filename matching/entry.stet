// A warning, with all that the passes need to know about its line.
import ./alignment { Place }
import ./lines { Lines }
import ./snapshot { Snapshot, Warning }

pub data Entry {
  warning: Warning,
  // Its text's current path, or none if the text is gone.
  path: Text?,
  written: Text,
  content: Text,
  // This is none if the other version of the text has no warning to match.
  place: Place?,
}

// Warnings of one kind are from the same rule, in the same text, on lines that read the same.
pub data Kind { path: Text?, rule: Text, content: Text }

pub fn Entry.kind(self) -> Kind { Kind { path: @path, rule: @warning.rule, content: @content } }

pub data Entries { baseline: List<Entry>, current: List<Entry> }

// Looks up each warning's line. The warnings are sorted, so that the order in which a checker
// reports them decides no tie.
pub fn locate(baseline: Snapshot, current: Snapshot, successors: Map<Text, Text>) -> Entries {
  old_texts = snapshot.warned_texts(baseline, :baseline)
  new_texts = snapshot.warned_texts(current, :current)

  var old_places = Map<Text, List<Place>>(), new_places = Map<Text, List<Place>>()
  for old_path, before in old_texts {
    path = successors.get(old_path) else continue
    after = new_texts.get(path) else continue
    aligned = alignment.align(before, after)
    old_places[old_path] = aligned.before
    new_places[path] = aligned.after
  }

  Entries {
    baseline: baseline.warnings.sorted()
      .map(warning => Entry(warning, successors.get(warning.path), old_texts, old_places)),
    current: current.warnings.sorted()
      .map(warning => Entry(warning, warning.path, new_texts, new_places)),
  }
}

fn Entry.new(
  warning: Warning,
  path: Str?,
  texts: Map<Text, Lines>,
  places: Map<Text, List<Place>>,
) -> Entry {
  Entry {
    warning,
    path,
    written: texts[warning.path].written(warning.line),
    content: texts[warning.path].content(warning.line),
    place: if places.get(warning.path) is some(in_text) { in_text[warning.line] } else { none },
  }
}
