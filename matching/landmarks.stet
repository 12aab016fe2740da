// Finds the landmarks of two versions of a text, and the ones that each line is between.
import ./lines { Lines }
import ./spans { Span }
import ./words

// A small number that stands for a line's content, in both versions.
pub type Id = Size

// What the lines with one content are to the two versions.
pub type Role =
  // A line with a word that each version has exactly once, or an end of the text. A line that's
  // like no old one is never a landmark, so it changes no surroundings.
  | landmark
  // It would be a landmark, if the current version didn't have it more than once.
  | copied
  | in_both
  | in_one

// The id of each line of each version, by its number, and the role of each id.
pub data LineIds { before: List<Id>, after: List<Id>, roles: List<Role> }

pub fn LineIds.new(before: Lines, after: Lines) -> LineIds {
  var ids = Map<List<u8>, Id>()
  before_ids = content_ids(before, edit ids)
  after_ids = content_ids(after, edit ids)
  before_counts = occurrences(before_ids, ids.size)
  after_counts = occurrences(after_ids, ids.size)

  var roles = List.filled(ids.size, Role.in_one)
  for line, id in after_ids {
    is_distinctive = line == 0 or line == after.end() or words.has_word(after.written(line))
    roles[id] = role(is_distinctive, before_counts[id], after_counts[id])
  }

  LineIds { before: before_ids, after: after_ids, roles }
}

// The role of one of the current version's lines, by how often each version has it.
table role(is_distinctive: Bool, before: Int, after: Int) -> Role {
  _    | 0 | _ => :in_one
  true | 1 | 1 => :landmark
  true | 1 | _ => :copied
  _    | _ | _ => :in_both
}

fn content_ids(lines: Lines, edit ids: Map<List<u8>, Id>) -> List<Id> {
  var found = List<Id>()
  for line in 0..=lines.end() {
    unused = ids.size
    found.push(ids.get_or_insert(lines.content(line), unused))
  }

  found
}

fn occurrences(ids: [Id], distinct: Size) -> List<Int> {
  var counts = List.filled(distinct, 0)
  for id in ids { counts[id] += 1 }
  counts
}

// One of the two versions. All the line numbers here are its own.
pub type Version {
  pub readonly ids: [Id],
  pub readonly roles: [Role],
  // The span of each line from the nearest landmark above it to the nearest below.
  pub readonly landmarks: List<Span>,
  // The last line that has each id.
  last_lines: List<Size>,
}

pub fn Version.new(ids: [Id], roles: [Role]) -> Version {
  var last_lines = List<Size>.filled(roles.size, 0)
  for line, id in ids { last_lines[id] = line }
  Version { ids, roles, landmarks: between(ids, id => roles[id] is :landmark), last_lines }
}

// The line that has an id, which has to be one that this version has just once.
pub fn Version.line_of(self, id: Id) -> Size { @last_lines[id] }

// The span of each line from the nearest boundary above it to the nearest below.
pub fn between(ids: [Id], is_boundary: fn(Id) -> Bool) -> List<Span> {
  var found = List.filled(ids.size, Span {}), nearest: Size = 0
  for line, id in ids {
    found[line].first = nearest
    if is_boundary(id) { nearest = line }
  }

  for line, id in reverse ids {
    found[line].last = nearest
    if is_boundary(id) { nearest = line }
  }

  found
}
