// Finds the old warnings that position and content can't match, because of their wording.
import ./entry { Entry, Kind }
import ./pairing { Pairing }
import ./words

// The kind and the wording of each open current warning.
pub type Wordings { open: Set<(Kind, List<u8>)> = Set() }

// Most baselines have no warning that needs its wording, and then none are collected.
pub fn Wordings.new(pairing: Pairing) -> Wordings {
  if not pairing.baseline.any(slot => slot.entry.needs_wording) { return Wordings {} }

  open = pairing.current.filter(slot => not slot.is_matched)
  Wordings { open: Set.of(open.map(slot => kind_and_wording(slot.entry))) }
}

// Whether an old warning needs a wording that no open current one of its kind has.
pub fn Wordings.strands(self, before: Entry) -> Bool {
  before.needs_wording and not @open.has(kind_and_wording(before))
}

fn kind_and_wording(entry: Entry) -> (Kind, List<u8>) {
  (entry.kind(), words.wording(entry.warning.message))
}
