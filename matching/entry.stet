// A warning, with all that the passes need to know about its line.
import ./alignment { CopiedLines, Place }
import ./evidence { Evidence }
import ./lines { Lines, content_at, written_at }
import ./snapshot { Snapshot, Warning, content_under, written_under }
import ./words

pub data Entry {
  warning: Warning,
  // Its text's current path, or none if the text is gone.
  path: Text?,
  // A minified text has thousands of warnings on one long line, so they share it.
  written: Frozen<Text>,
  // Where the line's content is in the Contents.
  content: Size,
  // This is none if the other version of the text has no warning to match.
  place: Place?,
  // Whether it's an old warning that only excuses one with the same message apart from numbers.
  needs_wording: Bool,
}

pub fn Entry.is_on_line_of(self, warning: Warning) -> Bool {
  @warning.line == warning.line and @warning.path == warning.path
}

// The contents of the warned lines of both snapshots.
pub type Contents = Set<List<u8>>

// Warnings of one kind are from the same rule, in the same text, on lines that read the same.
pub data Kind { path: Text?, rule: Text, content: Size }

pub fn Entry.kind(self) -> Kind { Kind { path: @path, rule: @warning.rule, content: @content } }

// The copied lines of each text, by its current path.
pub type Copies = Map<Text, CopiedLines>

pub data Entries { baseline: List<Entry>, current: List<Entry>, contents: Contents, copies: Copies }

// Looks up each warning's line.
pub fn locate(baseline: Snapshot, current: Snapshot, successors: Map<Text, Text>) -> Entries {
  claim succeeds == (baseline.fits_its_texts() and current.fits_its_texts())
  claim if succeeds {
    every warning: Warning {
      warning_count(result.baseline, warning) == baseline.warnings.count_of(warning)
    }
  }

  claim if succeeds {
    every warning: Warning {
      warning_count(result.current, warning) == current.warnings.count_of(warning)
    }
  }

  claim if succeeds {
    every entry in result.current {
      kind_count(result.current, entry.kind()) - excuser_count(result.baseline, entry)
        == growth(entry.warning, baseline, current, successors)
    }
  }

  claim if succeeds {
    every entry in result.baseline {
      entry.path == successors.get(entry.warning.path)
        and entry.is_from(baseline, result.contents)
        and entry.needs_wording == baseline.on_edited_lines.has(entry.warning)
    }
  }

  claim if succeeds {
    every entry in result.current {
      entry.path == entry.warning.path
        and entry.is_from(current, result.contents)
        and not entry.needs_wording
    }
  }

  old_texts = snapshot.warned_texts(baseline, :baseline)
  new_texts = snapshot.warned_texts(current, :current)

  var old_places = Map<Text, List<Place>>(), new_places = Map<Text, List<Place>>()
  var copies = Copies()
  for old_path, before in old_texts {
    path = successors.get(old_path) else continue
    after = new_texts.get(path) else continue
    aligned = alignment.align(before, after)
    old_places[old_path] = aligned.before
    new_places[path] = aligned.after
    copies[path] = aligned.copies
  }

  var contents = Contents()
  old_entries = entries(
    baseline.warnings,
    baseline.on_edited_lines,
    old_texts,
    old_places,
    edit contents,
    path => successors.get(path),
  )
  new_entries =
    entries(current.warnings, Set(), new_texts, new_places, edit contents, path => some(path))
  located = Entries { baseline: old_entries, current: new_entries, contents, copies }
  proof kinds_count_warnings(located, baseline, current, successors)
  located
}

// The warnings are sorted, so that the order in which a checker reports them decides no tie.
fn entries(
  warnings: [Warning],
  on_edited_lines: Set<Warning>,
  texts: Map<Text, Lines>,
  places: Map<Text, List<Place>>,
  edit contents: Contents,
  current_path: pure fn(Str) -> Text?,
) -> List<Entry> {
  claim every warning: Warning { warning_count(result, warning) == warnings.count_of(warning) }
  claim is_permutation(result.map(entry => entry.warning), warnings)
  claim every entry in result {
    entry.path == current_path(entry.warning.path)
      and entry.needs_wording == on_edited_lines.has(entry.warning)
      and texts.has(entry.warning.path)
      and contents.position(content_at(texts[entry.warning.path].lines, entry.warning.line))
        == entry.content
      and entry.written.value == written_at(texts[entry.warning.path].lines, entry.warning.line)
  }

  claim every content in old contents {
    contents.position(content) == (old contents).position(content)
  }

  sorted = warnings.sorted()
  var found = List<Entry>()
  for at, warning in sorted {
    invariant found.map(entry => entry.warning) == sorted[..at]

    needs_wording = on_edited_lines.has(warning)
    if found.last() is some(last) and last.is_on_line_of(warning) {
      found.push(Entry { ..last, warning, needs_wording })
      continue
    }

    content = texts[warning.path].content(warning.line)
    contents.add(content)
    found.push(Entry {
      warning,
      path: current_path(warning.path),
      written: Frozen.of("{texts[warning.path].written(warning.line)}"),
      content: contents.position(content) else panic("it was just added"),
      place: if places.get(warning.path) is some(in_text) { in_text[warning.line] } else { none },
      needs_wording,
    })
  }

  found
}

pub spec fn Entry.is_from(self, snapshot: Snapshot, contents: Contents) -> Bool {
  contents.position(content_under(snapshot, @warning)) == @content
    and @written.value == written_under(snapshot, @warning)
}

pub spec fn Entry.allows_wording(self, after: Entry) -> Bool {
  not @needs_wording
    or words.without_numbers(@warning.message) == words.without_numbers(after.warning.message)
}

// Whether one warning may excuse another, for this reason.
pub spec fn Entry.may_excuse(self, after: Entry, evidence: Evidence, min_likeness: Int) -> Bool {
  opaque

  (@path == after.path) != (evidence is :move(_, _))
    and @warning.rule == after.warning.rule
    and @allows_wording(after)
    and match evidence {
      :position(shift) => @content == after.content and @warning.line + shift == after.warning.line
      :content(written) => @content == after.content and written == after.written
      :move(written, _) => @content == after.content
        and written == after.written
        and words.without_numbers(@warning.message) == words.without_numbers(after.warning.message)
      :surroundings(edited) => edited.was == @written
        and edited.now == after.written
        and edited.likeness >= min_likeness
        and words.without_numbers(@warning.message) == words.without_numbers(after.warning.message)
    }
}

pub spec fn warning_count(entries: [Entry], warning: Warning) -> Int {
  opaque

  entries.map(entry => entry.warning).count_of(warning)
}

pub spec fn kind_count(entries: [Entry], kind: Kind) -> Int {
  opaque

  entries.count(entry => entry.kind() == kind)
}

// Whether position or content could match an old warning with a current one.
pub spec fn Entry.could_stay_as(self, after: Entry) -> Bool {
  @kind() == after.kind() and @allows_wording(after)
}

pub spec fn excuser_count(baseline: [Entry], after: Entry) -> Int {
  opaque

  baseline.count(before => before.could_stay_as(after))
}

// Whether two current warnings are from the same rule and text, on lines that read the same.
pub spec fn is_like(other: Warning, warning: Warning, current: Snapshot) -> Bool {
  other.path == warning.path
    and other.rule == warning.rule
    and content_under(current, other) == content_under(current, warning)
}

// How many more warnings like this current one its text has than it had in the baseline. An old
// one doesn't count if it needs other wording.
pub spec fn growth(
  warning: Warning,
  baseline: Snapshot,
  current: Snapshot,
  successors: Map<Text, Text>,
) -> Int {
  opaque

  now = current.warnings.count(other => is_like(other, warning, current))
  then = baseline.warnings.count(
    other => successors.get(other.path) == warning.path
      and other.rule == warning.rule
      and content_under(baseline, other) == content_under(current, warning)
      and baseline.allows_wording(other, warning)
  )
  now - then
}

proof fn kinds_count_warnings(
  located: Entries,
  baseline: Snapshot,
  current: Snapshot,
  successors: Map<Text, Text>,
) {
  require is_permutation(located.baseline.map(entry => entry.warning), baseline.warnings)
  require is_permutation(located.current.map(entry => entry.warning), current.warnings)
  require every entry in located.baseline {
    entry.path == successors.get(entry.warning.path)
      and entry.is_from(baseline, located.contents)
      and entry.needs_wording == baseline.on_edited_lines.has(entry.warning)
  }

  require every entry in located.current {
    entry.path == entry.warning.path and entry.is_from(current, located.contents)
  }

  claim every entry in located.current {
    kind_count(located.current, entry.kind()) - excuser_count(located.baseline, entry)
      == growth(entry.warning, baseline, current, successors)
  } by {
    entries_count_warnings(
      located.baseline,
      baseline.warnings,
      other => other.could_stay_as(entry),
      other => successors.get(other.path) == entry.warning.path
        and other.rule == entry.warning.rule
        and content_under(baseline, other) == content_under(current, entry.warning)
        and baseline.allows_wording(other, entry.warning),
    )
    entries_count_warnings(
      located.current,
      current.warnings,
      other => other.kind() == entry.kind(),
      other => is_like(other, entry.warning, current),
    )
  }
}

proof fn entries_count_warnings(
  entries: [Entry],
  warnings: [Warning],
  is_counted: fn(Entry) -> Bool,
  is_of_kind: fn(Warning) -> Bool,
) {
  require is_permutation(entries.map(entry => entry.warning), warnings)
  require every entry in entries { is_counted(entry) == is_of_kind(entry.warning) }
  claim entries.count(is_counted) == warnings.count(is_of_kind)

  prove entries.map(entry => entry.warning).count(is_of_kind)
    == entries.count(entry => is_of_kind(entry.warning))
}
