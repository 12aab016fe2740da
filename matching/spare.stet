// Counts how many of each text's like warnings are spare, and so can be half of a move or an edit.
// Position and content need the rest, since they pair every warning that has a like one in the
// other version of its text.
import ./alignment { Surroundings }
import ./entry { Entry, Kind }
import ./pairing { Pairing }
import ./wordings { Wordings }

// Warnings that are counted together. No current warning can take a stranded old one's place, so
// those have groups of their own.
data Group { kind: Kind, is_stranded: Bool, surroundings: Surroundings? = none }

// How many open warnings a group has in each snapshot.
data Tally { before: Int = 0, after: Int = 0 }

fn Tally.has_lost(self) -> Bool { @after < @before }

fn Tally.has_gained(self) -> Bool { @after > @before }

// The positions of a warning's two tallies. It's counted with all of its kind, and again with just
// those between the same landmarks.
data Counted { in_text: Size, nearby: Size }

pub type Spare {
  tallies: List<Tally>,
  // These are none for a warning that's matched or has moved.
  baseline: List<Counted?>,
  current: List<Counted?>,
}

pub fn Spare.new(pairing: Pairing) -> Spare {
  var tallies = Map<Group, Tally>()
  wordings = Wordings(pairing)
  baseline = pairing.baseline.map(slot => {
    if slot.is_matched { return none }
    some(count(slot.entry, wordings.strands(slot.entry), edit tallies, Tally { before: 1 }))
  })

  current = pairing.current.map(slot => {
    if slot.is_matched { return none }
    some(count(slot.entry, is_stranded: false, edit tallies, Tally { after: 1 }))
  })

  Spare { tallies: tallies.values(), baseline, current }
}

fn count(
  entry: Entry,
  is_stranded: Bool,
  edit tallies: Map<Group, Tally>,
  added: Tally,
) -> Counted {
  in_text = Group { kind: entry.kind(), is_stranded }
  nearby = Group { ..in_text, surroundings: entry.place?.surroundings(:both) else Surroundings {} }
  counted = Counted {
    in_text: tallies.position_or_insert(in_text, Tally {}),
    nearby: tallies.position_or_insert(nearby, Tally {}),
  }

  for at in [counted.in_text, counted.nearby] {
    edit tally = tallies.value_at(at)
    tally.before += added.before
    tally.after += added.after
  }

  counted
}

// Whether any text has lost or gained some of its like warnings, and has kept others. Only then do
// position and content have a choice of which ones to leave.
pub fn Spare.has_choice(self) -> Bool {
  @current.any(counted => {
    tally = @tallies[(counted else return false).in_text]
    tally.before > 0 and tally.before != tally.after
  })
}

// Whether an old warning is open, and its text has lost one like it.
pub fn Spare.is_lost(self, before: Size) -> Bool {
  @baseline[before] is some(counted) and @tallies[counted.in_text].has_lost()
}

pub fn Spare.is_gained(self, after: Size) -> Bool {
  @current[after] is some(counted) and @tallies[counted.in_text].has_gained()
}

// Whether its text has lost one, and so have its own surroundings.
pub fn Spare.can_leave(self, before: Size) -> Bool {
  @is_lost(before) and @baseline[before] is some(counted) and @tallies[counted.nearby].has_lost()
}

pub fn Spare.can_arrive(self, after: Size) -> Bool {
  @is_gained(after) and @current[after] is some(counted) and @tallies[counted.nearby].has_gained()
}

pub fn Spare.record_move(edit self, before: Size, after: Size) {
  left = @baseline[before].take() else panic("only an open warning can leave")
  arrived = @current[after].take() else panic("only an open warning can arrive")
  for at in [left.in_text, left.nearby] { @tallies[at].before -= 1 }
  for at in [arrived.in_text, arrived.nearby] { @tallies[at].after -= 1 }
}
