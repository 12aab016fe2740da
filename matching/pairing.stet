// Keeps track of which old warning excuses which current one. The passes choose the pairs, but only
// this module can record one.
import ./entry { Entry, Kind, warning_count }
import ./evidence { Evidence, Match }
import ./snapshot { Warning }

pub data Slot { entry: Entry, is_matched: Bool = false }

pub type Pairing {
  pub readonly baseline: List<Slot>,
  pub readonly current: List<Slot>,
  pub readonly matches: List<Match>,
}
  claim every warning: Warning {
    matched_count(@baseline, warning) == @matches.count(found => found.before == warning)
  }
  claim every warning: Warning {
    matched_count(@current, warning) == @matches.count(found => found.after == warning)
  }
  claim every found in @matches { found.before.rule == found.after.rule }

pub fn Pairing.new(take baseline: List<Entry>, take current: List<Entry>) -> Pairing {
  claim result.holds(old baseline, old current)

  Pairing {
    baseline: baseline.map(entry => Slot { entry }),
    current: current.map(entry => Slot { entry }),
    matches: [],
  }
}

// Records that the old warning at one index excuses the current warning at another.
pub fn Pairing.link(edit self, before: Size, after: Size, take evidence: Evidence) {
  require before < @baseline.size and not @baseline[before].is_matched
  require after < @current.size and not @current[after].is_matched
  require @baseline[before].entry.warning.rule == @current[after].entry.warning.rule
  claim @extends(old self)

  @baseline[before].is_matched = true
  @current[after].is_matched = true
  @matches.push(Match {
    before: @baseline[before].entry.warning,
    after: @current[after].entry.warning,
    evidence,
  })
}

// Links unmatched warnings that have the same kind and the same hint, the first with the first. A
// warning that has no hint is left for later.
pub fn Pairing.link_alike<Hint: Key + Owned + Copy>(
  edit self,
  hint_of: pure fn(Entry) -> Hint?,
  evidence_of: pure fn(Entry, Entry) -> Evidence,
) {
  claim @extends(old self)

  var waiting = Map<(Kind, Hint), List<Size>>()
  for before, slot in reverse @baseline {
    if not slot.is_matched and hint_of(slot.entry) is some(hint) {
      waiting.get_or_insert((slot.entry.kind(), hint), []).push(before)
    }
  }

  for after in 0..@current.size {
    invariant @extends(old self)

    if @current[after].is_matched { continue }
    hint = hint_of(@current[after].entry) else continue
    edit queue = waiting.get((@current[after].entry.kind(), hint)) else continue
    before = queue.pop() else continue
    @link(before, after, evidence_of(@baseline[before].entry, @current[after].entry))
  }
}

pub fn Pairing.unexcused(self) -> List<Warning> {
  claim every warning: Warning {
    result.count_of(warning) + @matches.count(found => found.after == warning)
      == warning_count(entries_of(@current), warning)
  }

  unmatched(@current)
}

pub fn Pairing.persisting(self) -> List<Match> {
  claim is_permutation(result, @matches)

  @matches.sorted_by(found => found.after)
}

pub fn Pairing.fixed(self) -> List<Warning> {
  claim every warning: Warning {
    result.count_of(warning) + @matches.count(found => found.before == warning)
      == warning_count(entries_of(@baseline), warning)
  }

  unmatched(@baseline)
}

fn unmatched(slots: [Slot]) -> List<Warning> {
  claim every warning: Warning {
    result.count_of(warning) + matched_count(slots, warning)
      == warning_count(entries_of(slots), warning)
  }

  slots.filter(slot => not slot.is_matched).map(slot => slot.entry.warning)
}

spec fn matched_count(slots: [Slot], warning: Warning) -> Int {
  slots.count(slot => slot.is_matched and slot.entry.warning == warning)
}

pub spec fn entries_of(slots: [Slot]) -> [Entry] { slots.map(slot => slot.entry) }

pub spec fn Pairing.holds(self, baseline: [Entry], current: [Entry]) -> Bool {
  entries_of(@baseline) == baseline and entries_of(@current) == current
}

// Whether this pairing is of the same warnings as an earlier one.
pub spec fn Pairing.extends(self, earlier: Pairing) -> Bool {
  @holds(entries_of(earlier.baseline), entries_of(earlier.current))
}
