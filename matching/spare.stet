// Counts how many of each text's like warnings can move. Position and content need the rest, since
// they pair every warning that has a like one in the other version of its text.
import ./alignment { Surroundings }
import ./entry { Kind }
import ./pairing { Pairing, Slot }
import ./words

// A warning is counted with all of its kind, and again with just those between the same landmarks.
// Old warnings are counted apart if they need a wording that no current one of their kind has.
data Group { kind: Kind, is_apart: Bool, surroundings: Surroundings? = none }

pub type Spare {
  // How many more open warnings each group has now than it had in the baseline.
  growth: List<Int>,
  // The positions of each warning's two groups, or none if it's matched or has moved.
  baseline: List<(Size, Size)?>,
  current: List<(Size, Size)?>,
  // Whether any text has lost or gained some of its like warnings, and has kept others.
  pub readonly has_choice: Bool,
}

pub fn Spare.new(pairing: Pairing) -> Spare {
  var growth = Map<Group, Int>()
  wordings = open_wordings(pairing)
  baseline = pairing.baseline.map(slot => {
    is_apart = slot.entry.needs_wording and not wordings.has(kind_and_wording(slot))
    count(slot, is_apart, edit growth, -1)
  })

  old_groups = growth.size
  current = pairing.current.map(slot => count(slot, is_apart: false, edit growth, 1))
  has_choice = current.any(
    groups => groups is some((wide, _)) and wide < old_groups and growth.value_at(wide) != 0
  )
  Spare { growth: growth.values(), baseline, current, has_choice }
}

// Those of the open current warnings, if any old one needs its wording.
fn open_wordings(pairing: Pairing) -> Set<(Kind, List<u8>)> {
  if not pairing.baseline.any(slot => slot.entry.needs_wording) { return Set() }
  Set.of(pairing.current.filter(slot => not slot.is_matched).map(kind_and_wording))
}

fn kind_and_wording(slot: Slot) -> (Kind, List<u8>) {
  (slot.entry.kind(), words.wording(slot.entry.warning.message))
}

fn count(slot: Slot, is_apart: Bool, edit growth: Map<Group, Int>, change: Int) -> (Size, Size)? {
  if slot.is_matched { return none }

  wide = Group { kind: slot.entry.kind(), is_apart }
  narrow = Group {
    ..wide,
    surroundings: slot.entry.place?.surroundings(:both) else Surroundings {},
  }

  groups = (growth.position_or_insert(wide, 0), growth.position_or_insert(narrow, 0))
  for group in [groups.0, groups.1] { growth.value_at(group) += change }
  groups
}

// Whether an old warning is open, and its text has lost one like it.
pub fn Spare.is_lost(self, before: Size) -> Bool {
  @baseline[before] is some((wide, _)) and @growth[wide] < 0
}

pub fn Spare.is_gained(self, after: Size) -> Bool {
  @current[after] is some((wide, _)) and @growth[wide] > 0
}

// Whether its text has lost one, and so have its own surroundings.
pub fn Spare.can_leave(self, before: Size) -> Bool {
  @is_lost(before) and @baseline[before] is some((_, narrow)) and @growth[narrow] < 0
}

pub fn Spare.can_arrive(self, after: Size) -> Bool {
  @is_gained(after) and @current[after] is some((_, narrow)) and @growth[narrow] > 0
}

// The kinds that a text has lost or gained some of, if it has both lost and gained warnings from
// their rule. What's left over of them may be the two halves of an edit.
pub fn Spare.kinds_in_edits(self, pairing: Pairing) -> Set<Kind> {
  var lost = Set<Kind>(), gained = Set<Kind>()
  for before, slot in pairing.baseline {
    if @is_lost(before) { lost.add(slot.entry.kind()) }
  }

  for after, slot in pairing.current {
    if @is_gained(after) { gained.add(slot.entry.kind()) }
  }

  in_both = paths_and_rules(lost).intersection(paths_and_rules(gained))
  lost.union(gained).filter(kind => in_both.has((kind.path, kind.rule)))
}

fn paths_and_rules(kinds: Set<Kind>) -> Set<(Text?, Text)> {
  Set.of(kinds.map(kind => (kind.path, kind.rule)))
}

pub fn Spare.record_move(edit self, before: Size, after: Size) {
  left = @baseline[before].take() else panic("only an open warning can leave")
  arrived = @current[after].take() else panic("only an open warning can arrive")
  for group in [left.0, left.1] { @growth[group] += 1 }
  for group in [arrived.0, arrived.1] { @growth[group] -= 1 }
}
