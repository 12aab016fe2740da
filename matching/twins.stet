// Tells a line that may have been edited from one that's still there, when others read the same. It
// goes by counting them, since an inserted blank line can change a diff's guess at which is which.
import ./landmarks { Id, Version, between }
import ./spans { Span }

// A line that may be half of an edit, and the lines that read like it.
pub type Twins {
  // How many its own version has between its landmarks, itself included.
  own_count: Int,
  // The lines around it in its own version, as `Census.spans` has them.
  own_span: Span,
  // The numbers of those in the other version.
  other_lines: Frozen<List<Size>>?,
}

// One line may be an edit of another if neither has all of its twins beside the other.
pub fn may_be_edit(a: Twins, b: Twins) -> Bool {
  not a.are_all_in(b.own_span) and not b.are_all_in(a.own_span)
}

fn Twins.are_all_in(self, other_span: Span) -> Bool {
  @other_lines is some(lines) and other_span.count(lines) >= @own_count
}

// Where one version has its twins. All the line numbers here are that version's.
pub type Census {
  version: read Version,
  // The span around each line. It ends at copied lines as well as landmarks, so copying a landmark
  // can't lengthen it.
  spans: List<Span>,
  // The lines that have each id, if both versions have it and it isn't a landmark.
  lines: Map<Id, Frozen<List<Size>>>,
}

pub fn Census.new(version: Version) -> Census {
  var lines = Map<Id, List<Size>>()
  for line, id in version.ids {
    if version.roles[id] is :copied | :in_both { lines.get_or_insert(id, []).push(line) }
  }

  Census {
    version,
    spans: between(version.ids, id => version.roles[id] is :landmark | :copied),
    lines: Map.of(lines.keys(), id => (id, Frozen.of(lines[id]))),
  }
}

// This is none for a line that's plainly in the other version too. That's a landmark, or a line
// whose twins are all still beside one of its landmarks, and of which the other has no fewer.
pub fn Census.twins_of(self, line: Size, other: Census) -> Twins? {
  (ids, roles) = (@version.ids, @version.roles)
  (id, own_span) = (ids[line], @spans[line])
  if roles[id] is :landmark { return none }
  if roles[id] is :in_one { return Twins { own_count: 1, own_span, other_lines: none } }

  (own_lines, other_lines) = (@lines[id], other.lines[id])
  twins = Twins { own_count: @version.landmarks[line].count(own_lines), own_span, other_lines }
  if other_lines.size < own_lines.size { return twins }

  (above, below) = (ids[own_span.first], ids[own_span.last])
  is_still_there = (roles[above] is :landmark and twins.are_all_in(other.span_below(above)))
    or (roles[below] is :landmark and twins.are_all_in(other.span_above(below)))
  if is_still_there { none } else { twins }
}

fn Census.span_below(self, landmark: Id) -> Span {
  line = @version.line_of(landmark)
  Span { ..@spans[line], first: line }
}

fn Census.span_above(self, landmark: Id) -> Span {
  line = @version.line_of(landmark)
  Span { ..@spans[line], last: line }
}
