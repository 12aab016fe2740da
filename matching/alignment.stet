// Lines up two versions of a text.
import diff
import ./landmarks { Id, LineIds, Version }
import ./lines { Lines }
import ./twins { Census, Twins }

// A line's number in the old version, and in the current one.
pub type OldLine = Size
pub type CurrentLine = Size

// Where a line of either version is. An old line's place is given by current lines too, so that the
// two can be compared.
pub data Place {
  // This is none for a line that was added, removed, edited or moved.
  kept_line: CurrentLine? = none,
  // The nearest landmarks.
  above: CurrentLine = 0,
  below: CurrentLine = 0,
  // Whether the diff didn't keep it, or can only have guessed that it did.
  is_unsure: Bool = false,
  // This is none for a line that can't be half of an edit.
  twins: Twins? = none,
}

// The landmarks that two lines have to share, in the order that they're tried. One is enough at the
// edge of a block that was moved.
pub type Sides = both | above | below

pub data Surroundings { above: CurrentLine? = none, below: CurrentLine? = none }

pub fn Place.surroundings(self, sides: Sides) -> Surroundings {
  match sides {
    :both => Surroundings { above: @above, below: @below }
    :above => Surroundings { above: @above }
    :below => Surroundings { below: @below }
  }
}

// Two lines that have the same sure position are one line. The diff kept it, between the same
// landmarks, and no identical line came or went there for it to be mistaken for.
pub fn Place.sure_position(self) -> (CurrentLine, Surroundings)? {
  if @is_unsure { none } else { (try @kept_line, @surroundings(:both)) }
}

// One of the copies of a line that would otherwise be a landmark. Any of them may be the original.
// `above` is the nearest landmark above this one.
pub data CopiedLine { old_line: OldLine, line: CurrentLine, above: CurrentLine }

// The copied lines in their current order, by the nearest landmark above the old line.
pub type CopiedLines = Map<CurrentLine, List<CopiedLine>>

// It has the place of each line of each version, by that line's own number.
pub data Alignment { before: List<Place>, after: List<Place>, copies: CopiedLines = Map() }

pub fn align(before: Lines, after: Lines) -> Alignment {
  ids = LineIds(before, after)
  (was, now) = (Version(ids.before, ids.roles), Version(ids.after, ids.roles))
  var aligned = Alignment { before: among_landmarks(was, now), after: among_landmarks(now, now) }
  aligned.mark_kept(was, now)
  mark_unsure(edit aligned.before, was)
  mark_unsure(edit aligned.after, now)
  if was.ids != now.ids { aligned.count_twins(was, now) }
  aligned.collect_copies(was, now)
  aligned
}

// Places each line of a version between its landmarks, as the current version numbers them.
fn among_landmarks(version: Version, now: Version) -> List<Place> {
  version.landmarks.map(span => Place {
    above: now.line_of(version.ids[span.first]),
    below: now.line_of(version.ids[span.last]),
  })
}

// A large diff needn't be the shortest. Leaving out the lines that only one version has keeps it
// small, so that no number of unrelated lines can disturb it.
fn Alignment.mark_kept(edit self, was: Version, now: Version) {
  (old_lines, lines) = (shared_lines(was), shared_lines(now))
  changes = diff.items(old_lines.map(line => was.ids[line]), lines.map(line => now.ids[line]))
  for change in changes {
    :same(old_at, at) = change else continue
    @before[old_lines[old_at]].kept_line = lines[at]
    @after[lines[at]].kept_line = lines[at]
  }
}

fn shared_lines(version: Version) -> List<Size> {
  var found = List<Size>()
  for line, id in version.ids {
    if version.roles[id] is not :in_one { found.push(line) }
  }

  found
}

// If a line was neither kept nor moved as a landmark, a diff can't tell it from its twins in the
// same surroundings.
fn mark_unsure(edit places: List<Place>, version: Version) {
  var changed = Set<(Id, CurrentLine)>()
  for line, id in version.ids {
    if places[line].kept_line is none and version.roles[id] is not :landmark {
      changed.add((id, places[line].above))
    }
  }

  for line, id in version.ids {
    places[line].is_unsure = changed.has((id, places[line].above))
  }
}

fn Alignment.count_twins(edit self, was: Version, now: Version) {
  (before, after) = (Census(was), Census(now))
  for line, edit place in @before { place.twins = before.twins_of(line, after) }
  for line, edit place in @after { place.twins = after.twins_of(line, before) }
}

fn Alignment.collect_copies(edit self, was: Version, now: Version) {
  for line, id in now.ids {
    if now.roles[id] is not :copied { continue }
    copied = CopiedLine { old_line: was.line_of(id), line, above: @after[line].above }
    @copies.get_or_insert(@before[copied.old_line].above, []).push(copied)
  }
}
