// Keeps track of which old warning excuses which current one. The passes choose the pairs, but only
// this module can record one.
import ./entry { Entry, Kind }
import ./evidence { Evidence, Match }
import ./snapshot { Warning }

pub data Slot { entry: Entry, is_matched: Bool = false }

pub type Pairing {
  pub readonly baseline: List<Slot>,
  pub readonly current: List<Slot>,
  pub readonly matches: List<Match>,
}

pub fn Pairing.new(take baseline: List<Entry>, take current: List<Entry>) -> Pairing {
  Pairing {
    baseline: baseline.map(entry => Slot { entry }),
    current: current.map(entry => Slot { entry }),
    matches: [],
  }
}

// Records that the old warning at one index excuses the current warning at another.
pub fn Pairing.link(edit self, before: Size, after: Size, take evidence: Evidence) {
  require before < @baseline.size and not @baseline[before].is_matched
  require after < @current.size and not @current[after].is_matched
  require @baseline[before].entry.warning.rule == @current[after].entry.warning.rule

  @baseline[before].is_matched = true
  @current[after].is_matched = true
  @matches.push(Match {
    before: @baseline[before].entry.warning,
    after: @current[after].entry.warning,
    evidence,
  })
}

// Links unmatched warnings that have the same kind and the same hint, the first with the first. A
// warning that has no hint is left for later.
pub fn Pairing.link_alike<Hint: Key + Owned + Copy>(
  edit self,
  hint_of: pure fn(Entry) -> Hint?,
  evidence_of: pure fn(Entry, Entry) -> Evidence,
) {
  var waiting = Map<(Kind, Hint), List<Size>>()
  for before, slot in reverse @baseline {
    if not slot.is_matched and hint_of(slot.entry) is some(hint) {
      waiting.get_or_insert((slot.entry.kind(), hint), []).push(before)
    }
  }

  for after in 0..@current.size {
    if @current[after].is_matched { continue }
    hint = hint_of(@current[after].entry) else continue
    edit queue = waiting.get((@current[after].entry.kind(), hint)) else continue
    before = queue.pop() else continue
    @link(before, after, evidence_of(@baseline[before].entry, @current[after].entry))
  }
}

pub fn unmatched(slots: [Slot]) -> List<Warning> {
  slots.filter(slot => not slot.is_matched).map(slot => slot.entry.warning)
}
