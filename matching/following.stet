// Follows old warnings through changed texts, when there's no current warning to match them with.
// Stand-ins are put on the lines that may be the same, and the usual passes match those.
import ./entry
import ./evidence { Match }
import ./lines { Lines, content_at }
import ./options { Options }
import ./passes
import ./renames
import ./snapshot { Snapshot, Warning, content_under }
import ./spans
import ./texts { Texts }

data Spot { path: Text, line: Size }

fn Spot.new(warning: Warning) -> Spot { Spot { path: warning.path, line: warning.line } }

// The line that an old one became.
data Lead { spot: Spot, is_edited: Bool }

fn Lead.new(found: Match) -> Lead {
  Lead { spot: Spot(found.after), is_edited: found.evidence is :surroundings(_) }
}

// Where the lines of some old warnings are now.
pub type Leads {
  // The line that the passes take the old one to have become.
  matched: Map<Spot, Lead> = Map(),
  // The first line that reads the same, in the text that the old one became.
  alike: Map<Spot, Spot> = Map(),
}

pub fn Leads.new(warnings: [Warning], texts: Texts, options: Options) -> Leads {
  claim result.lead_into(texts.current)
  claim result.tell_edits(texts)

  warned = warned_lines(warnings)
  if warned.is_empty() { return Leads {} }

  successors = likely_successors(warned, texts, options)
  likely = Texts { ..texts, successors }
  matches = match_lines(warned, likely, options)
  Leads {
    matched: Map.of(matches, found => (Spot(found.before), Lead(found))),
    alike: first_alike(warned, likely),
  }
}

// The warning at the path and the line that it has now, or none if its line is gone. A diff
// can only guess which of several like lines went, so it isn't gone while one of them is left.
pub fn Leads.follow(self, warning: Warning) -> Warning? {
  Spot { path, line } = if @matched.get(Spot(warning)) is some(lead) {
    lead.spot
  } else {
    try @alike.get(Spot(warning))
  }

  Warning { ..warning, path, line }
}

// Whether a warning is followed to a line that doesn't read like its old one.
pub fn Leads.is_edited(self, warning: Warning) -> Bool {
  @matched.get(Spot(warning)) is some(lead) and lead.is_edited
}

// Which text became which depends on the warnings that they share, and so on the missing ones too.
fn likely_successors(warned: WarnedLines, texts: Texts, options: Options) -> Map<Text, Text> {
  StandIns { before, after } = StandIns(warned, texts)
  baseline = Snapshot { ..texts.baseline, warnings: texts.baseline.warnings + before.warnings }
  current = Snapshot { ..texts.current, warnings: texts.current.warnings + after.warnings }
  renames.successors(baseline, current, options) catch _ {
    panic("the stated renames were checked already")
  }
}

fn match_lines(warned: WarnedLines, texts: Texts, options: Options) -> List<Match> {
  claim every found in result { Spot(found.after).is_in(texts.current) }
  claim every found in result {
    found.evidence is :surroundings(_) or Spot(found.before).reads_like(Spot(found.after), texts)
  }

  StandIns { before, after } = StandIns(warned, texts)
  located = entry.locate(before, after, texts.successors) catch _ {
    panic("each stand-in is on a line of its text")
  }

  paired = passes.run(located, texts, options)
  prove every found in paired.matches { after.warnings.has(found.after) } by {
    prove paired.matches.count(other => other.after == found.after) > 0
    prove after.warnings.count_of(found.after) > 0
  }

  prove every found in paired.matches { before.warnings.has(found.before) } by {
    prove paired.matches.count(other => other.before == found.before) > 0
    prove before.warnings.count_of(found.before) > 0
  }

  prove every found in paired.matches {
    found.evidence is :surroundings(_)
      or content_under(before, found.before) == content_under(after, found.after)
  }

  prove every found in paired.matches {
    before.texts.has(found.before.path) and after.texts.has(found.after.path)
  }

  paired.matches
}

// Made-up warnings for the passes to match, and the texts that they're on.
data StandIns { before: Snapshot, after: Snapshot }

// It's lines that are followed, so a line has one stand-in, whichever skipped rules warned about
// it, and all the stand-ins need the same rule to match each other. It's empty so that it's no real
// rule's, since `likely_successors` puts them among the real warnings.
const stand_in_rule = ""

// An old line that reads like a warned one gets a stand-in too, so that it takes its own new
// version, and doesn't leave that for a warned line that was edited or moved away.
fn StandIns.new(warned: WarnedLines, texts: Texts) -> StandIns {
  claim every warning in result.after.warnings { Spot(warning).is_in(texts.current) }
  claim every path, text in result.before.texts { texts.baseline.texts.get(path) == text }
  claim every path, text in result.after.texts { texts.current.texts.get(path) == text }

  Texts { baseline, current, .. } = texts
  var before = Snapshot {}, after = Snapshot {}, sought = Set<List<u8>>()
  for old_path, numbers in warned {
    was = Lines(baseline.texts[old_path])
    contents = Set.of(numbers.map(line => was.content(line)))
    add_stand_ins(edit before, old_path, baseline.texts[old_path], line => contents.has(line))
    sought.add_all(contents)
  }

  old_paths = texts.predecessors()
  for path, text in current.texts {
    var edits = Set<List<u8>>()
    if old_paths.get(path) is some(old_path) {
      if warned.has(old_path) {
        edits = gained_lines(baseline.texts[old_path], text)
      } else if baseline.texts[old_path] == text {
        continue
      }
    }

    add_stand_ins(edit after, path, text, line => sought.has(line) or edits.has(line))
  }

  StandIns { before, after }
}

fn add_stand_ins(edit snapshot: Snapshot, path: Text, text: Text, is_wanted: fn([u8]) -> Bool) {
  claim every warning in snapshot.warnings {
    (old snapshot).warnings.has(warning)
      or (warning.path == path and warning.line <= text.lines().size + 1)
  }

  claim every other, contents in snapshot.texts {
    (old snapshot).texts.get(other) == contents or (other == path and contents == text)
  }

  all = Lines(text)
  for line in 0..=all.end() {
    if not is_wanted(all.content(line)) { continue }
    if not snapshot.texts.has(path) { snapshot.texts[path] = text }
    snapshot.warnings.push(Warning { path, line, rule: stand_in_rule })
  }
}

// The contents that a text has more often than it had. What an edit made of a line is among them.
fn gained_lines(before: Str, after: Str) -> Set<List<u8>> {
  var growth = Map<List<u8>, Int>()
  for (text, change) in [(before, -1), (after, 1)] {
    all = Lines(text)
    for line in 1..all.end() { growth.get_or_insert(all.content(line), 0) += change }
  }

  Set.of(growth.filter((_, count) => count > 0).keys())
}

fn first_alike(warned: WarnedLines, texts: Texts) -> Map<Spot, Spot> {
  claim every was, spot in result { spot.is_in(texts.current) and was.reads_like(spot, texts) }

  var found = Map<Spot, Spot>()
  for old_path, numbers in warned {
    path = texts.successors.get(old_path) else continue
    was = Lines(texts.baseline.texts[old_path])
    now = spans.by_content(texts.current.texts.get(path) else continue)
    for old_line in numbers {
      span = now.get(was.content(old_line)) else continue
      found[Spot { path: old_path, line: old_line }] = Spot { path, line: span.first }
    }
  }

  found
}

// The lines that have a warning, by path. A long line is then read once, however many it has.
type WarnedLines = Map<Text, Set<Size>>

fn warned_lines(warnings: [Warning]) -> WarnedLines {
  var found = WarnedLines()
  for warning in warnings { found.get_or_insert(warning.path, Set()).add(warning.line) }
  found
}

// The rest is for the proofs.

spec fn Spot.is_in(self, snapshot: Snapshot) -> Bool {
  snapshot.texts.get(@path) is some(text) and @line <= text.lines().size + 1
}

pub spec fn Leads.lead_into(self, current: Snapshot) -> Bool {
  (every _, lead in @matched { lead.spot.is_in(current) })
    and every _, spot in @alike { spot.is_in(current) }
}

// Whether this line of the baseline reads like a current one.
spec fn Spot.reads_like(self, now: Spot, texts: Texts) -> Bool {
  before = texts.baseline.texts.get(@path) else return false
  after = texts.current.texts.get(now.path) else return false
  content_at(before.lines(), @line) == content_at(after.lines(), now.line)
}

pub spec fn Leads.tell_edits(self, texts: Texts) -> Bool {
  (every was, lead in @matched { lead.is_edited or was.reads_like(lead.spot, texts) })
    and every was, spot in @alike { was.reads_like(spot, texts) }
}
