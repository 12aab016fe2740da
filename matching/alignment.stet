// Lines up two versions of a text.
import diff
import ./lines { Lines }
import ./twins { Role, Twins, Version }
import ./words

// Where a line is, in terms that mean the same in both versions: the current one's line numbers.
pub data Place {
  // This is none for a line that was added, removed, edited or moved.
  kept_line: Size? = none,
  // The nearest landmarks. A landmark is a line with a word that each version has exactly once, or
  // an end of the text. A line that's like no old one is never one, so it changes no surroundings.
  above: Size = 0,
  below: Size = 0,
  // Whether the diff didn't keep it, or can only have guessed that it did.
  is_unsure: Bool = false,
  // This is none for a line that can't be half of an edit.
  twins: Twins? = none,
}

// The landmarks that two lines have to share, in the order that they're tried. One is enough at the
// edge of a block that was moved.
pub type Sides = both | above | below

pub data Surroundings { above: Size? = none, below: Size? = none }

pub fn Place.surroundings(self, sides: Sides) -> Surroundings {
  match sides {
    :both => Surroundings { above: @above, below: @below }
    :above => Surroundings { above: @above }
    :below => Surroundings { below: @below }
  }
}

// Two lines that have the same sure position are one line. The diff kept it, between the same
// landmarks, and no identical line came or went there for it to be mistaken for.
pub fn Place.sure_position(self) -> (Size, Surroundings)? {
  if @is_unsure { none } else { (try @kept_line, @surroundings(:both)) }
}

// A line that would be a landmark, if the current version didn't have it more than once. Any of
// the copies may be the original. `above` is the nearest landmark above this one.
pub data CopiedLine { old_line: Size, line: Size, above: Size }

pub data Alignment {
  // The place of each line of each version, by its number.
  before: List<Place>,
  after: List<Place>,
  // The copied lines in their current order, by the nearest landmark above the old line.
  copies: Map<Size, List<CopiedLine>>,
}

pub fn align(before: Lines, after: Lines) -> Alignment {
  var ids = Map<List<u8>, Size>()
  before_ids = content_ids(before, edit ids)
  after_ids = content_ids(after, edit ids)
  before_counts = occurrences(before_ids, ids.size)
  after_counts = occurrences(after_ids, ids.size)

  var landmarks = List<Size?>.filled(ids.size, none), roles = List.filled(ids.size, Role.in_one)
  for line, id in after_ids {
    is_distinctive = line == 0 or line == after.end() or words.has_word(after.written(line))
    roles[id] = role(is_distinctive, before_counts[id], after_counts[id])
    if roles[id] is :landmark { landmarks[id] = line }
  }

  var before_places = among(landmarks, before_ids), after_places = among(landmarks, after_ids)

  // A large diff needn't be the shortest. Leaving out the lines that only one version has keeps it
  // small, so that no number of unrelated lines can disturb it.
  before_shared = lines_where(before_ids, id => after_counts[id] > 0)
  after_shared = lines_where(after_ids, id => before_counts[id] > 0)
  changes = diff.items(
    before_shared.map(line => before_ids[line]),
    after_shared.map(line => after_ids[line]),
  )

  for change in changes {
    :same(before_index, after_index) = change else continue
    line = after_shared[after_index]
    before_places[before_shared[before_index]].kept_line = line
    after_places[line].kept_line = line
  }

  mark_unsure(edit before_places, before_ids, landmarks)
  mark_unsure(edit after_places, after_ids, landmarks)

  if before_ids != after_ids {
    (was, now) = (Version(before_ids, roles), Version(after_ids, roles))
    for line, edit place in before_places { place.twins = was.twins_of(line, now) }
    for line, edit place in after_places { place.twins = now.twins_of(line, was) }
  }

  var old_lines = List<Size>.filled(ids.size, 0), copies = Map<Size, List<CopiedLine>>()
  for line, id in before_ids { old_lines[id] = line }
  for line, id in after_ids {
    if roles[id] is :copied {
      copied = CopiedLine { old_line: old_lines[id], line, above: after_places[line].above }
      copies.get_or_insert(before_places[copied.old_line].above, []).push(copied)
    }
  }

  Alignment { before: before_places, after: after_places, copies }
}

// The role of one of the current version's lines, by how often each version has it.
table role(is_distinctive: Bool, before: Int, after: Int) -> Role {
  _    | 0 | _ => :in_one
  true | 1 | 1 => :landmark
  true | 1 | _ => :copied
  _    | _ | _ => :in_both
}

// Places each line between the landmarks, which are given by content.
fn among(landmarks: [Size?], ids: [Size]) -> List<Place> {
  var places = List.filled(ids.size, Place {}), nearest: Size = 0
  for line, id in ids {
    places[line].above = nearest
    if landmarks[id] is some(landmark) { nearest = landmark }
  }

  for line, id in reverse ids {
    places[line].below = nearest
    if landmarks[id] is some(landmark) { nearest = landmark }
  }

  places
}

// If a line was neither kept nor moved as a landmark, a diff can't tell it from its twins in the
// same surroundings.
fn mark_unsure(edit places: List<Place>, ids: [Size], landmarks: [Size?]) {
  var changed = Set<(Size, Size)>()
  for line, id in ids {
    if places[line].kept_line is none and landmarks[id] is none {
      changed.add((id, places[line].above))
    }
  }

  for line, id in ids {
    places[line].is_unsure = changed.has((id, places[line].above))
  }
}

// Gives each line a small number that stands for its content.
fn content_ids(lines: Lines, edit ids: Map<List<u8>, Size>) -> List<Size> {
  var found = List<Size>()
  for line in 0..=lines.end() {
    unused = ids.size
    found.push(ids.get_or_insert(lines.content(line), unused))
  }

  found
}

fn occurrences(ids: [Size], distinct: Size) -> List<Int> {
  var counts = List.filled(distinct, 0)
  for id in ids { counts[id] += 1 }
  counts
}

fn lines_where(ids: [Size], is_wanted: fn(Size) -> Bool) -> List<Size> {
  var found = List<Size>()
  for line, id in ids {
    if is_wanted(id) { found.push(line) }
  }

  found
}
