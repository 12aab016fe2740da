// Tells a line that may have been edited from one that's still there, when others read the same. It
// goes by counting them, since an inserted blank line can change a diff's guess at which is which.

// What the lines with one content are to two versions of a text. A copied line would be a landmark,
// if the current version didn't have it more than once.
pub type Role = landmark | copied | in_both | in_one

// Two lines of one version, and those between them.
data Stretch { first: Size = 0, last: Size = 0 }

fn Stretch.count(self, lines: [Size]) -> Int {
  lines.partition_point(line => line <= @last) - lines.partition_point(line => line < @first)
}

// A line that may be half of an edit, and the lines that read like it.
pub type Twins {
  // How many there are between its landmarks, itself included.
  count: Int,
  // Those of the other version.
  counterparts: Frozen<List<Size>>?,
  // It ends at copied lines as well as landmarks, so copying a landmark can't lengthen it.
  stretch: Stretch,
}

// One line may be an edit of another if neither has all of its twins beside the other.
pub fn may_be_edit(a: Twins, b: Twins) -> Bool {
  not a.are_all_in(b.stretch) and not b.are_all_in(a.stretch)
}

// The stretch is of the other version.
fn Twins.are_all_in(self, stretch: Stretch) -> Bool {
  @counterparts is some(lines) and stretch.count(lines) >= @count
}

// One version of a text, whose lines are given by the ids of their contents.
pub type Version {
  ids: [Size],
  roles: [Role],
  // What each line is between, by its number.
  landmarks: List<Stretch>,
  stretches: List<Stretch>,
  // By id, the last line that has a content, and all of them if it's shared but isn't a landmark.
  last_lines: List<Size>,
  lines: Map<Size, Frozen<List<Size>>>,
}

pub fn Version.new(ids: [Size], roles: [Role]) -> Version {
  var last_lines = List<Size>.filled(roles.size, 0), lines = Map<Size, List<Size>>()
  for line, id in ids {
    last_lines[id] = line
    if roles[id] is :copied | :in_both { lines.get_or_insert(id, []).push(line) }
  }

  Version {
    ids,
    roles,
    landmarks: between(ids, id => roles[id] is :landmark),
    stretches: between(ids, id => roles[id] is :landmark | :copied),
    last_lines,
    lines: Map.of(lines.keys(), id => (id, Frozen.of(lines[id]))),
  }
}

// The nearest boundaries above and below each line.
fn between(ids: [Size], is_boundary: fn(Size) -> Bool) -> List<Stretch> {
  var found = List.filled(ids.size, Stretch {}), nearest: Size = 0
  for line, id in ids {
    found[line].first = nearest
    if is_boundary(id) { nearest = line }
  }

  for line, id in reverse ids {
    found[line].last = nearest
    if is_boundary(id) { nearest = line }
  }

  found
}

// This is none for a line that's plainly in the other version too. That's a landmark, or a line
// whose twins are all still beside one of its landmarks, and of which the other has no fewer.
pub fn Version.twins_of(self, line: Size, other: Version) -> Twins? {
  (id, stretch) = (@ids[line], @stretches[line])
  if @roles[id] is :landmark { return none }
  if @roles[id] is :in_one { return Twins { count: 1, counterparts: none, stretch } }

  (own, counterparts) = (@lines[id], other.lines[id])
  twins = Twins { count: @landmarks[line].count(own), counterparts, stretch }
  if counterparts.size < own.size { return twins }

  (above, below) = (@ids[stretch.first], @ids[stretch.last])
  is_still_there = (@roles[above] is :landmark and twins.are_all_in(other.stretch_below(above)))
    or (@roles[below] is :landmark and twins.are_all_in(other.stretch_above(below)))
  if is_still_there { none } else { twins }
}

fn Version.stretch_below(self, landmark: Size) -> Stretch {
  line = @last_lines[landmark]
  Stretch { ..@stretches[line], first: line }
}

fn Version.stretch_above(self, landmark: Size) -> Stretch {
  line = @last_lines[landmark]
  Stretch { ..@stretches[line], last: line }
}
