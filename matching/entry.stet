// A warning, with all that the passes need to know about its line.
import ./alignment { Place }
import ./lines { Lines }
import ./snapshot { Snapshot, Warning }

pub data Entry {
  warning: Warning,
  // Its text's current path, or none if the text is gone.
  path: Text?,
  written: Text,
  content: Text,
  // This is none if the other version of the text has no warning to match.
  place: Place?,
}

// Warnings of one kind are from the same rule, in the same text, on lines that read the same.
pub data Kind { path: Text?, rule: Text, content: Text }

pub fn Entry.kind(self) -> Kind { Kind { path: @path, rule: @warning.rule, content: @content } }

pub data Entries { baseline: List<Entry>, current: List<Entry> }

// Looks up each warning's line.
pub fn locate(baseline: Snapshot, current: Snapshot, successors: Map<Text, Text>) -> Entries {
  claim if succeeds {
    every warning: Warning {
      warning_count(result.baseline, warning) == baseline.warnings.count_of(warning)
    }
  }

  claim if succeeds {
    every warning: Warning {
      warning_count(result.current, warning) == current.warnings.count_of(warning)
    }
  }

  old_texts = snapshot.warned_texts(baseline, :baseline)
  new_texts = snapshot.warned_texts(current, :current)

  var old_places = Map<Text, List<Place>>(), new_places = Map<Text, List<Place>>()
  for old_path, before in old_texts {
    path = successors.get(old_path) else continue
    after = new_texts.get(path) else continue
    aligned = alignment.align(before, after)
    old_places[old_path] = aligned.before
    new_places[path] = aligned.after
  }

  Entries {
    baseline: entries(baseline.warnings, old_texts, old_places, path => successors.get(path)),
    current: entries(current.warnings, new_texts, new_places, path => some(path)),
  }
}

// The warnings are sorted, so that the order in which a checker reports them decides no tie.
fn entries(
  warnings: [Warning],
  texts: Map<Text, Lines>,
  places: Map<Text, List<Place>>,
  current_path: pure fn(Str) -> Text?,
) -> List<Entry> {
  claim every warning: Warning { warning_count(result, warning) == warnings.count_of(warning) }

  sorted = warnings.sorted()
  var found = List<Entry>()
  for at, warning in sorted {
    invariant found.map(entry => entry.warning) == sorted[..at]

    found.push(Entry {
      warning,
      path: current_path(warning.path),
      written: texts[warning.path].written(warning.line),
      content: texts[warning.path].content(warning.line),
      place: if places.get(warning.path) is some(in_text) { in_text[warning.line] } else { none },
    })
  }

  found
}

pub spec fn warning_count(entries: [Entry], warning: Warning) -> Int {
  opaque

  entries.map(entry => entry.warning).count_of(warning)
}
