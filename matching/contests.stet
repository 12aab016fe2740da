// Knows the like warnings among which the diff's guess could decide what's left for an edit or a
// move. An inserted line can change that guess, so the content pass trusts it less for those.
import ./entry { Entry, Kind }
import ./pairing { Pairing }
import ./spare { Spare }

pub type Contests {
  edits: Set<Kind>,
  // The rules and the contents of the warnings that may have moved, whether or not they're chosen.
  moves: Set<(Text, Size)> = Set(),
}

// It starts with the kinds that a text has lost or gained some of, if it has both lost and gained
// warnings from their rule. What's left over of them may be the two halves of an edit.
pub fn Contests.new(pairing: Pairing, spare: Spare) -> Contests {
  var lost = Set<Kind>(), gained = Set<Kind>()
  for before, slot in pairing.baseline {
    if spare.is_lost(before) { lost.add(slot.entry.kind()) }
  }

  for after, slot in pairing.current {
    if spare.is_gained(after) { gained.add(slot.entry.kind()) }
  }

  in_both = paths_and_rules(lost).intersection(paths_and_rules(gained))
  Contests { edits: lost.union(gained).filter(kind => in_both.has((kind.path, kind.rule))) }
}

fn paths_and_rules(kinds: Set<Kind>) -> Set<(Text?, Text)> {
  Set.of(kinds.map(kind => (kind.path, kind.rule)))
}

// Adds an old warning that may have moved, and so those that are like it in any text.
pub fn Contests.add_mover(edit self, entry: Entry) {
  @moves.add((entry.warning.rule, entry.content))
}

pub fn Contests.has(self, entry: Entry) -> Bool {
  @edits.has(entry.kind()) or @moves.has((entry.warning.rule, entry.content))
}
