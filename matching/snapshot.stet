// What a checker reported at one time, with the texts that it read.
import json { Json }
import ./lines { Lines, content_at, written_at }
import ./words

// Warnings are ordered by their fields, so a sorted list goes through each text from its top.
pub data Warning {
  path: Text,
  // Lines count from 1. Line 0 stands for the whole text, and the one after the last for its end.
  line: Size,
  column: Size = 0,
  rule: Text,
  message: Text = "",
}

pub Warning is Ordered

pub data Snapshot {
  warnings: List<Warning> = [],
  // The contents of each text, by its path. Every text that has a warning has to be here.
  texts: Map<Text, Text> = Map(),
  // The other texts that exist. Listing one stops it from being taken for half of a rename.
  other_paths: Set<Text> = Set(),
  // Those of a baseline's warnings whose lines were edited while their rules were skipped. Each
  // only excuses a warning with the same message apart from numbers. A refresh fills this in.
  on_edited_lines: Set<Warning> = Set(),
}

pub Snapshot is Json

pub fn Snapshot.has_path(self, path: Str) -> Bool { @texts.has(path) or @other_paths.has(path) }

pub type Side = baseline | current

// A warning that doesn't fit its texts means that the two are from different times. Matching it
// anyway could excuse a new warning, so it's refused. So are two renames to the same path, since
// only one of the old texts can be the one that's there. So is a current warning from a rule that's
// said to have been skipped, since then the rule did run.
pub type InputError =
  | missing_text(side: Side, path: Text)
  | missing_line(side: Side, path: Text, line: Size)
  | renamed_twice(path: Text)
  | not_skipped(rule: Text)

pub InputError is Shown {
  fn text(self) -> Text {
    match self {
      :missing_text(side, path) => "a {side.name} warning is about {path}, whose text wasn't given"
      :missing_line(side, path, line) =>
        "a {side.name} warning is on line {line} of {path}, which is past the end of its text"
      :renamed_twice(path) => "two texts are said to have been renamed to {path}"
      :not_skipped(rule) => "the rule {rule} is said to be skipped, but has a current warning"
    }
  }
}

// Splits each text that has a warning into lines, and checks that the warnings fit them.
pub fn warned_texts(snapshot: Snapshot, side: Side) -> Map<Text, Lines> fails InputError {
  claim fails == not snapshot.fits_its_texts()
  claim if succeeds {
    every path, split in result {
      snapshot.texts.has(path) and split.lines == snapshot.texts[path].lines()
    }
  }

  var warned = Map<Text, Lines>()
  for warning in snapshot.warnings {
    text = snapshot.texts.get(warning.path) else fail :missing_text(side, warning.path)
    if not warned.has(warning.path) { warned[warning.path] = Lines(text) }
    if warning.line > warned[warning.path].end() {
      fail :missing_line(side, warning.path, warning.line)
    }
  }

  warned
}

// Returns a snapshot of other warnings about the same texts. It keeps only the contents that they
// need, in order, so that a saved baseline is small and changes little. `listed` has contents for
// texts that are only among the snapshot's other paths.
pub fn with_warnings(
  snapshot: Snapshot,
  take warnings: List<Warning>,
  take on_edited_lines: Set<Warning>,
  listed: Map<Text, Text> = Map(),
) -> Snapshot {
  claim result.warnings == old warnings and identical(result.on_edited_lines, old on_edited_lines)
  claim result.has_given_texts_from(snapshot)
  claim if listed.is_empty() { result.has_texts_from(snapshot) }
  claim if every warning in old warnings { fits_either(warning, snapshot, listed) } {
    result.fits_its_texts()
  }

  warned = Set.of(warnings.map(warning => warning.path))
  var texts = Map<Text, Text>(), other_paths = Set<Text>()
  paths = (snapshot.texts.keys() + snapshot.other_paths.keys()).sorted()
  prove every path: Text { paths.has(path) == snapshot.has_path(path) }
  prove every warning in warnings { warned.has(warning.path) }
  for at, path in paths {
    invariant every other: Text {
      (texts.has(other) or other_paths.has(other)) == paths[..at].has(other)
    }

    invariant every other, text in texts {
      (snapshot.texts.get(other) else listed.get(other)) == text
    }

    invariant every other in other_paths { not warned.has(other) }

    if warned.has(path) {
      texts[path] = snapshot.texts.get(path) else listed[path]
    } else {
      other_paths.add(path)
    }
  }

  Snapshot { warnings, texts, other_paths, on_edited_lines }
}

// Whether each warning's text is there, and is long enough for it.
pub spec fn Snapshot.fits_its_texts(self) -> Bool {
  opaque

  every warning in @warnings { fits(warning, @texts) }
}

pub spec fn fits(warning: Warning, texts: Map<Text, Text>) -> Bool {
  texts.get(warning.path) is some(text) and warning.line <= text.lines().size + 1
}

// Whether a warning fits a snapshot's text, or the contents in `listed` for one that it only lists.
pub spec fn fits_either(warning: Warning, snapshot: Snapshot, listed: Map<Text, Text>) -> Bool {
  if snapshot.texts.has(warning.path) {
    fits(warning, snapshot.texts)
  } else {
    snapshot.other_paths.has(warning.path) and fits(warning, listed)
  }
}

// Whether this has the same paths as another snapshot, and its contents for each warning.
pub spec fn Snapshot.has_texts_from(self, other: Snapshot) -> Bool {
  opaque

  (every path: Text { @has_path(path) == other.has_path(path) })
    and every warning in @warnings { @texts.get(warning.path) == other.texts.get(warning.path) }
}

// The same, but it says nothing of the contents that the other snapshot doesn't have.
pub spec fn Snapshot.has_given_texts_from(self, other: Snapshot) -> Bool {
  (every path: Text { @has_path(path) == other.has_path(path) }) and every warning in @warnings {
    not other.texts.has(warning.path) or @texts.get(warning.path) == other.texts.get(warning.path)
  }
}

// Whether one of a baseline's warnings may excuse one that has this other's message.
pub spec fn Snapshot.allows_wording(self, before: Warning, after: Warning) -> Bool {
  not @on_edited_lines.has(before)
    or words.without_numbers(before.message) == words.without_numbers(after.message)
}

// What a warning's line says, without its white space.
pub spec fn content_under(snapshot: Snapshot, warning: Warning) -> [u8] {
  opaque

  text = snapshot.texts.get(warning.path) else return []
  content_at(text.lines(), warning.line)
}

// A warning's line as it's written.
pub spec fn written_under(snapshot: Snapshot, warning: Warning) -> Str {
  opaque

  text = snapshot.texts.get(warning.path) else return ""
  written_at(text.lines(), warning.line)
}
