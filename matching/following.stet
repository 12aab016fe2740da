// Follows old warnings through changed texts, when there's no current warning to match them with.
import ./lines { Lines }
import ./snapshot { Warning }
import ./witnesses { Texts }

data Spot { path: Text, line: Size }

fn Spot.new(warning: Warning) -> Spot { Spot { path: warning.path, line: warning.line } }

// Where the lines of some old warnings are now.
pub type Leads {
  // The first line that reads the same, in the text that the old one became.
  alike: Map<Spot, Spot>,
}

pub fn Leads.new(warnings: [Warning], texts: Texts) -> Leads {
  Leads { alike: first_alike(warnings, texts) }
}

// The warning at the path and the line that it has now, or none if its line is gone.
pub fn Leads.follow(self, warning: Warning) -> Warning? {
  Spot { path, line } = try @alike.get(Spot(warning))
  Warning { ..warning, path, line }
}

fn first_alike(warnings: [Warning], texts: Texts) -> Map<Spot, Spot> {
  var found = Map<Spot, Spot>()
  for old_path, warned in warned_lines(warnings) {
    path = texts.successors.get(old_path) else continue
    was = Lines(texts.baseline.texts[old_path])
    first = first_lines(texts.current.texts.get(path) else continue)
    for old_line in warned {
      line = first.get(was.content(old_line)) else continue
      found[Spot { path: old_path, line: old_line }] = Spot { path, line }
    }
  }

  found
}

// The lines that have a warning, by path. A long line is then read once, however many it has.
fn warned_lines(warnings: [Warning]) -> Map<Text, Set<Size>> {
  var found = Map<Text, Set<Size>>()
  for warning in warnings { found.get_or_insert(warning.path, Set()).add(warning.line) }
  found
}

// The first line that has each content, counting the whole text and its end as lines.
fn first_lines(text: Str) -> Map<List<u8>, Size> {
  all = Lines(text)
  var found = Map<List<u8>, Size>()
  for line in 0..=all.end() { _ = found.get_or_insert(all.content(line), line) }
  found
}
