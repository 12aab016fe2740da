// A warning, with all that the passes need to know about its line.
import ./alignment { CopiedLine, Place }
import ./evidence { Evidence }
import ./lines { Lines, content_at, written_at }
import ./snapshot { Snapshot, Warning, content_under, written_under }
import ./words

pub data Entry {
  warning: Warning,
  // Its text's current path, or none if the text is gone.
  path: Text?,
  written: Text,
  content: List<u8>,
  // This is none if the other version of the text has no warning to match.
  place: Place?,
}

// Warnings of one kind are from the same rule, in the same text, on lines that read the same.
pub data Kind { path: Text?, rule: Text, content: List<u8> }

pub fn Entry.kind(self) -> Kind { Kind { path: @path, rule: @warning.rule, content: @content } }

// The copied lines of each text, by its current path, as an Alignment has them.
pub type Copies = Map<Text, Map<Size, List<CopiedLine>>>

pub data Entries { baseline: List<Entry>, current: List<Entry>, copies: Copies }

// Looks up each warning's line.
pub fn locate(baseline: Snapshot, current: Snapshot, successors: Map<Text, Text>) -> Entries {
  claim succeeds == (baseline.fits_its_texts() and current.fits_its_texts())
  claim if succeeds {
    every warning: Warning {
      warning_count(result.baseline, warning) == baseline.warnings.count_of(warning)
    }
  }

  claim if succeeds {
    every warning: Warning {
      warning_count(result.current, warning) == current.warnings.count_of(warning)
    }
  }

  claim if succeeds {
    every entry in result.current {
      kind_count(result.current, entry.kind()) - kind_count(result.baseline, entry.kind())
        == growth(entry.warning, baseline, current, successors)
    }
  }

  claim if succeeds {
    every entry in result.baseline {
      entry.path == successors.get(entry.warning.path) and entry.is_from(baseline)
    }
  }

  claim if succeeds {
    every entry in result.current { entry.path == entry.warning.path and entry.is_from(current) }
  }

  old_texts = snapshot.warned_texts(baseline, :baseline)
  new_texts = snapshot.warned_texts(current, :current)

  var old_places = Map<Text, List<Place>>(), new_places = Map<Text, List<Place>>()
  var copies = Copies()
  for old_path, before in old_texts {
    path = successors.get(old_path) else continue
    after = new_texts.get(path) else continue
    aligned = alignment.align(before, after)
    old_places[old_path] = aligned.before
    new_places[path] = aligned.after
    copies[path] = aligned.copies
  }

  located = Entries {
    baseline: entries(baseline.warnings, old_texts, old_places, path => successors.get(path)),
    current: entries(current.warnings, new_texts, new_places, path => some(path)),
    copies,
  }

  proof kinds_count_warnings(located, baseline, current, successors)
  located
}

// The warnings are sorted, so that the order in which a checker reports them decides no tie.
fn entries(
  warnings: [Warning],
  texts: Map<Text, Lines>,
  places: Map<Text, List<Place>>,
  current_path: pure fn(Str) -> Text?,
) -> List<Entry> {
  claim every warning: Warning { warning_count(result, warning) == warnings.count_of(warning) }
  claim is_permutation(result.map(entry => entry.warning), warnings)
  claim every entry in result {
    entry.path == current_path(entry.warning.path)
      and texts.has(entry.warning.path)
      and entry.content == content_at(texts[entry.warning.path].lines, entry.warning.line)
      and entry.written == written_at(texts[entry.warning.path].lines, entry.warning.line)
  }

  sorted = warnings.sorted()
  var found = List<Entry>()
  for at, warning in sorted {
    invariant found.map(entry => entry.warning) == sorted[..at]

    found.push(Entry {
      warning,
      path: current_path(warning.path),
      written: texts[warning.path].written(warning.line),
      content: texts[warning.path].content(warning.line),
      place: if places.get(warning.path) is some(in_text) { in_text[warning.line] } else { none },
    })
  }

  found
}

pub spec fn Entry.is_from(self, snapshot: Snapshot) -> Bool {
  @content == content_under(snapshot, @warning) and @written == written_under(snapshot, @warning)
}

// Whether one warning may excuse another, for this reason.
pub spec fn Entry.may_excuse(self, after: Entry, evidence: Evidence, min_likeness: Int) -> Bool {
  opaque

  @path == after.path and @warning.rule == after.warning.rule and match evidence {
    :position(shift) => @content == after.content and @warning.line + shift == after.warning.line
    :content(written) => @content == after.content and written == after.written
    :surroundings(edited) => edited.was == @written
      and edited.now == after.written
      and edited.likeness >= min_likeness
      and words.without_numbers(@warning.message) == words.without_numbers(after.warning.message)
  }
}

pub spec fn warning_count(entries: [Entry], warning: Warning) -> Int {
  opaque

  entries.map(entry => entry.warning).count_of(warning)
}

pub spec fn kind_count(entries: [Entry], kind: Kind) -> Int {
  opaque

  entries.count(entry => entry.kind() == kind)
}

// Whether two current warnings are from the same rule and text, on lines that read the same.
pub spec fn is_like(other: Warning, warning: Warning, current: Snapshot) -> Bool {
  other.path == warning.path
    and other.rule == warning.rule
    and content_under(current, other) == content_under(current, warning)
}

// How many more warnings like this current one its text has than it had in the baseline.
pub spec fn growth(
  warning: Warning,
  baseline: Snapshot,
  current: Snapshot,
  successors: Map<Text, Text>,
) -> Int {
  opaque

  now = current.warnings.count(other => is_like(other, warning, current))
  then = baseline.warnings.count(
    other => successors.get(other.path) == warning.path
      and other.rule == warning.rule
      and content_under(baseline, other) == content_under(current, warning)
  )
  now - then
}

proof fn kinds_count_warnings(
  located: Entries,
  baseline: Snapshot,
  current: Snapshot,
  successors: Map<Text, Text>,
) {
  require is_permutation(located.baseline.map(entry => entry.warning), baseline.warnings)
  require is_permutation(located.current.map(entry => entry.warning), current.warnings)
  require every entry in located.baseline {
    entry.path == successors.get(entry.warning.path)
      and entry.content == content_under(baseline, entry.warning)
  }

  require every entry in located.current {
    entry.path == entry.warning.path and entry.content == content_under(current, entry.warning)
  }

  claim every entry in located.current {
    kind_count(located.current, entry.kind()) - kind_count(located.baseline, entry.kind())
      == growth(entry.warning, baseline, current, successors)
  } by {
    kind_counts_warnings(
      located.baseline,
      baseline.warnings,
      entry.kind(),
      other => successors.get(other.path) == entry.warning.path
        and other.rule == entry.warning.rule
        and content_under(baseline, other) == content_under(current, entry.warning),
    )
    kind_counts_warnings(
      located.current,
      current.warnings,
      entry.kind(),
      other => is_like(other, entry.warning, current),
    )
  }
}

proof fn kind_counts_warnings(
  entries: [Entry],
  warnings: [Warning],
  kind: Kind,
  is_of_kind: fn(Warning) -> Bool,
) {
  require is_permutation(entries.map(entry => entry.warning), warnings)
  require every entry in entries { (entry.kind() == kind) == is_of_kind(entry.warning) }
  claim kind_count(entries, kind) == warnings.count(is_of_kind)

  prove entries.map(entry => entry.warning).count(is_of_kind)
    == entries.count(entry => is_of_kind(entry.warning))
}
