// Follows old warnings through changed texts, when there's no current warning to match them with.
// Stand-ins are put on the lines that may be the same, and the usual passes match those.
import ./entry
import ./evidence { Match }
import ./lines { Lines }
import ./options { Options }
import ./passes
import ./renames
import ./snapshot { Snapshot, Warning }
import ./witnesses { Texts }
import ./words

data Spot { path: Text, line: Size }

fn Spot.new(warning: Warning) -> Spot { Spot { path: warning.path, line: warning.line } }

// The line that an old one became, and the words that it lost if it was edited.
data Lead { spot: Spot, lost_words: Set<List<u8>> = Set() }

fn Lead.new(found: Match) -> Lead {
  :surroundings(edited) = found.evidence else return Lead { spot: Spot(found.after) }
  lost_words = words.distinct(edited.was.value).difference(words.distinct(edited.now.value))
  Lead { spot: Spot(found.after), lost_words }
}

// A warning about a name that the edit removed wouldn't be given again in the same words. If it
// were kept, one unused import would excuse another that took its place.
fn Lead.suits(self, warning: Warning) -> Bool {
  not @lost_words.has_any(words.distinct(words.wording(warning.message)))
}

// Where the lines of some old warnings are now.
pub type Leads {
  // The line that the passes take the old one to have become.
  matched: Map<Spot, Lead> = Map(),
  // The first line that reads the same, in the text that the old one became.
  alike: Map<Spot, Spot> = Map(),
}

pub fn Leads.new(warnings: [Warning], texts: Texts, options: Options) -> Leads {
  claim result.lead_into(texts.current)

  warned = warned_lines(warnings)
  if warned.is_empty() { return Leads {} }

  successors = likely_successors(warned, texts, options)
  likely = Texts { ..texts, successors }
  matches = match_lines(warned, likely, options)
  Leads {
    matched: Map.of(matches, found => (Spot(found.before), Lead(found))),
    alike: first_alike(warned, likely),
  }
}

// The warning at the path and the line that it has now, or none if its line is gone. A diff
// can only guess which of several like lines went, so it isn't gone while one of them is left.
pub fn Leads.follow(self, warning: Warning) -> Warning? {
  Spot { path, line } = if @matched.get(Spot(warning)) is some(lead) and lead.suits(warning) {
    lead.spot
  } else {
    try @alike.get(Spot(warning))
  }

  Warning { ..warning, path, line }
}

// Which text became which depends on the warnings that they share, and so on the missing ones too.
fn likely_successors(warned: WarnedLines, texts: Texts, options: Options) -> Map<Text, Text> {
  (before, after) = stand_ins(warned, texts)
  baseline = Snapshot { ..texts.baseline, warnings: texts.baseline.warnings + before.warnings }
  current = Snapshot { ..texts.current, warnings: texts.current.warnings + after.warnings }
  renames.successors(baseline, current, options) catch _ {
    panic("the stated renames were checked already")
  }
}

fn match_lines(warned: WarnedLines, texts: Texts, options: Options) -> List<Match> {
  claim every found in result { Spot(found.after).is_in(texts.current) }

  (before, after) = stand_ins(warned, texts)
  located = entry.locate(before, after, texts.successors) catch _ {
    panic("each stand-in is on a line of its text")
  }

  paired = passes.run(located, texts, options)
  prove every found in paired.matches { after.warnings.has(found.after) } by {
    prove paired.matches.count(other => other.after == found.after) > 0
    prove after.warnings.count_of(found.after) > 0
  }

  paired.matches
}

// An old line that reads like a warned one gets a stand-in too, so that it takes its own new
// version, and doesn't leave that for a warned line that was edited or moved away.
fn stand_ins(warned: WarnedLines, texts: Texts) -> (Snapshot, Snapshot) {
  claim every warning in result.1.warnings { Spot(warning).is_in(texts.current) }

  Texts { baseline, current, successors } = texts
  var before = Snapshot {}, after = Snapshot {}, sought = Set<List<u8>>()
  for old_path, numbers in warned {
    was = Lines(baseline.texts[old_path])
    contents = Set.of(numbers.map(line => was.content(line)))
    add_stand_ins(edit before, old_path, baseline.texts[old_path], line => contents.has(line))
    sought.add_all(contents)
  }

  old_paths = Map.of(successors.keys(), old_path => (successors[old_path], old_path))
  for path, text in current.texts {
    var edits = Set<List<u8>>()
    if old_paths.get(path) is some(old_path) {
      if warned.has(old_path) {
        edits = gained_lines(baseline.texts[old_path], text)
      } else if baseline.texts[old_path] == text {
        continue
      }
    }

    add_stand_ins(edit after, path, text, line => sought.has(line) or edits.has(line))
  }

  (before, after)
}

fn add_stand_ins(edit snapshot: Snapshot, path: Text, text: Text, is_wanted: fn([u8]) -> Bool) {
  claim every warning in snapshot.warnings {
    (old snapshot).warnings.has(warning)
      or (warning.path == path and warning.line <= text.lines().size + 1)
  }

  all = Lines(text)
  for line in 0..=all.end() {
    if not is_wanted(all.content(line)) { continue }
    if not snapshot.texts.has(path) { snapshot.texts[path] = text }
    snapshot.warnings.push(Warning { path, line, rule: "" })
  }
}

// The contents that a text has more often than it had. What an edit made of a line is among them.
fn gained_lines(before: Str, after: Str) -> Set<List<u8>> {
  var growth = Map<List<u8>, Int>()
  for (text, change) in [(before, -1), (after, 1)] {
    all = Lines(text)
    for line in 1..all.end() { growth.get_or_insert(all.content(line), 0) += change }
  }

  Set.of(growth.filter((_, count) => count > 0).keys())
}

fn first_alike(warned: WarnedLines, texts: Texts) -> Map<Spot, Spot> {
  claim every _, spot in result { spot.is_in(texts.current) }

  var found = Map<Spot, Spot>()
  for old_path, numbers in warned {
    path = texts.successors.get(old_path) else continue
    was = Lines(texts.baseline.texts[old_path])
    first = first_lines(texts.current.texts.get(path) else continue)
    for old_line in numbers {
      line = first.get(was.content(old_line)) else continue
      found[Spot { path: old_path, line: old_line }] = Spot { path, line }
    }
  }

  found
}

// The lines that have a warning, by path. A long line is then read once, however many it has.
type WarnedLines = Map<Text, Set<Size>>

fn warned_lines(warnings: [Warning]) -> WarnedLines {
  var found = WarnedLines()
  for warning in warnings { found.get_or_insert(warning.path, Set()).add(warning.line) }
  found
}

// The first line that has each content, counting the whole text and its end as lines.
fn first_lines(text: Str) -> Map<List<u8>, Size> {
  claim every _, line in result { line <= text.lines().size + 1 }

  all = Lines(text)
  var found = Map<List<u8>, Size>()
  for line in 0..=all.end() { _ = found.get_or_insert(all.content(line), line) }
  found
}

// The rest is for the proofs.

spec fn Spot.is_in(self, snapshot: Snapshot) -> Bool {
  snapshot.texts.get(@path) is some(text) and @line <= text.lines().size + 1
}

pub spec fn Leads.lead_into(self, current: Snapshot) -> Bool {
  (every _, lead in @matched { lead.spot.is_in(current) })
    and every _, spot in @alike { spot.is_in(current) }
}
