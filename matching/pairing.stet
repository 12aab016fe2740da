// Keeps track of which old warning excuses which current one. The passes choose the pairs, but only
// this module can record one.
import ./entry { Contents, Entry, Kind, excuser_count, growth, is_like, kind_count, warning_count }
import ./evidence { Evidence, Match }
import ./options { Percent }
import ./snapshot { Snapshot, Warning }

pub data Slot {
  entry: Entry,
  is_matched: Bool = false,
  // Whether it would be half of a move, if position and content left it.
  may_move: Bool = false,
}

pub type Pairing {
  pub readonly baseline: List<Slot>,
  pub readonly current: List<Slot>,
  pub readonly matches: List<Match>,
  // How alike an edited line and its old version have to be.
  pub readonly min_likeness: Percent,
}
  claim every warning: Warning {
    matched_count(@baseline, warning) == @matches.count(found => found.before == warning)
  }
  claim every warning: Warning {
    matched_count(@current, warning) == @matches.count(found => found.after == warning)
  }
  claim every found in @matches { found.before.rule == found.after.rule }
  claim every found in @matches {
    is_justified(found, entries_of(@baseline), entries_of(@current), @min_likeness)
  }

pub fn Pairing.new(
  take baseline: List<Entry>,
  take current: List<Entry>,
  min_likeness: Percent,
) -> Pairing {
  claim result.holds(old baseline, old current) and result.min_likeness == min_likeness
  claim result.is_balanced() and result.matches.is_empty()

  Pairing {
    baseline: baseline.map(entry => Slot { entry }),
    current: current.map(entry => Slot { entry }),
    matches: [],
    min_likeness,
  }
}

// Records that the old warning at one index excuses the current warning at another.
pub fn Pairing.link(edit self, before: Size, after: Size, take evidence: Evidence) {
  require before < @baseline.size and not @baseline[before].is_matched
  require after < @current.size and not @current[after].is_matched
  require @baseline[before].entry.warning.rule == @current[after].entry.warning.rule
  proved require @baseline[before].entry.may_excuse(@current[after].entry, evidence, @min_likeness)
  claim @extends(old self)
  claim @matches
    == old @matches + [
      Match {
        before: @baseline[before].entry.warning,
        after: @current[after].entry.warning,
        evidence: old evidence,
      },
    ]
  claim @baseline
    == (old @baseline).with_item_at(before, Slot { ..old @baseline[before], is_matched: true })
  claim @current
    == (old @current).with_item_at(after, Slot { ..old @current[after], is_matched: true })
  claim if (old self).is_balanced()
      and @baseline[before].entry.kind() == @current[after].entry.kind() {
    @is_balanced()
  }

  claim if (old self).leaves_only_surplus() { @leaves_only_surplus() }

  @baseline[before].is_matched = true
  @current[after].is_matched = true
  @matches.push(Match {
    before: @baseline[before].entry.warning,
    after: @current[after].entry.warning,
    evidence,
  })
}

// Records that the warnings at two indexes could be a move.
pub fn Pairing.foresee_move(edit self, before: Size, after: Size) {
  claim @extends_without_moves(old self)
  claim if (old self).is_balanced() { @is_balanced() }

  @baseline[before].may_move = true
  @current[after].may_move = true
}

// Links unmatched warnings that have the same kind and the same hint, the first with the first. A
// warning that has no hint is left for later.
pub fn Pairing.link_alike<Hint: Key + Owned + Copy>(edit self, hint_of: pure fn(Slot) -> Hint?) {
  proved require every before: Slot {
    every after: Slot {
      hint_of(before) is none
        or hint_of(before) != hint_of(after)
        or before.entry.allows_wording(after.entry)
    }
  }

  claim @extends_without_moves(old self)
  claim if (old self).is_balanced() { @is_balanced() }
  claim every before in @baseline {
    every after in @current {
      if not before.is_matched
          and not after.is_matched
          and before.entry.kind() == after.entry.kind() {
        hint_of(after) is none or hint_of(before) != hint_of(after)
      }
    }
  }

  var waiting = Map<(Kind, Hint), List<Size>>()
  for before, slot in reverse @baseline {
    invariant every key, queue in waiting {
      every at in queue {
        at < @baseline.size
          and @baseline[at].entry.kind() == key.0
          and hint_of((old @baseline)[at]) == key.1
      }
    }

    invariant every at in before..@baseline.size {
      if not @baseline[at].is_matched and hint_of(@baseline[at]) is some(hint) {
        waiting.get((@baseline[at].entry.kind(), hint)) is some(queue) and queue.has(at)
      }
    }

    if not slot.is_matched and hint_of(slot) is some(hint) {
      waiting.get_or_insert((slot.entry.kind(), hint), []).push(before)
    }
  }

  for after in 0..@current.size {
    invariant @extends_without_moves(old self)
    invariant if (old self).is_balanced() { @is_balanced() }
    invariant every key, queue in waiting {
      every at in queue {
        at < @baseline.size
          and @baseline[at].entry.kind() == key.0
          and hint_of((old @baseline)[at]) == key.1
      }
    }

    invariant every at in 0..@baseline.size {
      if not @baseline[at].is_matched and hint_of(@baseline[at]) is some(hint) {
        waiting.get((@baseline[at].entry.kind(), hint)) is some(queue) and queue.has(at)
      }
    }

    invariant every at in 0..after {
      if not @current[at].is_matched and hint_of(@current[at]) is some(hint) {
        if waiting.get((@current[at].entry.kind(), hint)) is some(queue) { queue.is_empty() }
      }
    }

    if @current[after].is_matched { continue }
    hint = hint_of(@current[after]) else continue
    edit queue = waiting.get((@current[after].entry.kind(), hint)) else continue
    before = queue.pop() else continue
    prove (old @baseline)[before].entry.allows_wording(@current[after].entry)
    prove (old @baseline)[before].entry == @baseline[before].entry
    @link(before, after, evidence_for(@baseline[before].entry, @current[after].entry))
  }
}

fn evidence_for(before: Entry, after: Entry) -> Evidence {
  is_kept = before.place is some(place) and place.kept_line == after.warning.line
  if is_kept {
    :position(after.warning.line - before.warning.line)
  } else {
    :content(after.written)
  }
}

pub fn Pairing.unexcused(self) -> List<Warning> {
  claim every warning: Warning {
    result.count_of(warning) + @matches.count(found => found.after == warning)
      == warning_count(entries_of(@current), warning)
  }

  claim result == left_over(@current)

  unmatched(@current)
}

pub fn Pairing.persisting(self) -> List<Match> {
  claim is_permutation(result, @matches)

  @matches.sorted_by(found => found.after)
}

pub fn Pairing.fixed(self) -> List<Warning> {
  claim every warning: Warning {
    result.count_of(warning) + @matches.count(found => found.before == warning)
      == warning_count(entries_of(@baseline), warning)
  }

  unmatched(@baseline)
}

fn unmatched(slots: [Slot]) -> List<Warning> {
  claim every warning: Warning {
    result.count_of(warning) + matched_count(slots, warning)
      == warning_count(entries_of(slots), warning)
  }

  claim result == left_over(slots)

  slots.filter(slot => not slot.is_matched).map(slot => slot.entry.warning)
}

// The rest is for the proofs. The first two passes only link warnings of one kind, which keeps the
// pairing balanced, and they leave no such pair unlinked. So only a kind that grew has any left.

spec fn matched_count(slots: [Slot], warning: Warning) -> Int {
  slots.count(slot => slot.is_matched and slot.entry.warning == warning)
}

spec fn unmatched_count(slots: [Slot], kind: Kind) -> Int {
  slots.count(slot => not slot.is_matched and slot.entry.kind() == kind)
}

pub spec fn left_over(slots: [Slot]) -> [Warning] {
  slots.filter(slot => not slot.is_matched).map(slot => slot.entry.warning)
}

pub spec fn entries_of(slots: [Slot]) -> [Entry] { slots.map(slot => slot.entry) }

pub spec fn Pairing.holds(self, baseline: [Entry], current: [Entry]) -> Bool {
  entries_of(@baseline) == baseline and entries_of(@current) == current
}

spec fn keeps_matched(slots: [Slot], earlier: [Slot]) -> Bool {
  slots.size == earlier.size
    and every at, slot in earlier { not slot.is_matched or slots[at].is_matched }
}

// Whether this pairing is of the same warnings as an earlier one, and has undone no match.
pub spec fn Pairing.extends(self, earlier: Pairing) -> Bool {
  @holds(entries_of(earlier.baseline), entries_of(earlier.current))
    and @min_likeness == earlier.min_likeness
    and keeps_matched(@baseline, earlier.baseline)
    and keeps_matched(@current, earlier.current)
}

// The same, and it has no move that the earlier one didn't.
pub spec fn Pairing.extends_without_moves(self, earlier: Pairing) -> Bool {
  @extends(earlier) and every found in @matches {
    found.evidence is not :move(_, _) or earlier.matches.has(found)
  }
}

// Whether a match is between two of these entries, and the old one may excuse the current one.
pub spec fn is_justified(
  found: Match,
  baseline: [Entry],
  current: [Entry],
  min_likeness: Int,
) -> Bool {
  opaque

  any before in baseline {
    any after in current {
      before.warning == found.before
        and after.warning == found.after
        and before.may_excuse(after, found.evidence, min_likeness)
    }
  }
}

// Whether each kind has as many matched old warnings as matched current ones.
pub spec fn Pairing.is_balanced(self) -> Bool {
  every kind: Kind {
    @baseline.count(slot => slot.is_matched and slot.entry.kind() == kind)
      == @current.count(slot => slot.is_matched and slot.entry.kind() == kind)
  }
}

// Whether no kind has more unmatched current warnings than it grew by.
pub spec fn Pairing.leaves_only_surplus(self) -> Bool {
  every slot in @current {
    slot.is_matched or unmatched_count(@current, slot.entry.kind()) <= @growth_of(slot.entry)
  }
}

pub spec fn Pairing.growth_of(self, after: Entry) -> Int {
  kind_count(entries_of(@current), after.kind()) - excuser_count(entries_of(@baseline), after)
}

// Whether no pair could still be linked, among the old warnings that need their wording or else
// among those that don't.
pub spec fn Pairing.has_no_pair_left(self, needs_wording: Bool) -> Bool {
  every before in @baseline {
    every after in @current {
      before.is_matched
        or after.is_matched
        or before.entry.needs_wording != needs_wording
        or not before.entry.could_stay_as(after.entry)
    }
  }
}

// If a current warning is left over, all the old ones that could excuse it were matched, with as
// many others.
pub proof fn only_surplus_is_left(pairing: Pairing) {
  require pairing.is_balanced(), pairing.has_no_pair_left(true), pairing.has_no_pair_left(false)
  claim pairing.leaves_only_surplus()

  prove every slot in pairing.current {
    slot.is_matched
      or unmatched_count(pairing.current, slot.entry.kind()) <= pairing.growth_of(slot.entry)
  } by {
    split_count(pairing.current, slot.entry.kind())
  }
}

// The same as `leaves_only_surplus`, in terms of the warnings and their texts.
pub proof fn left_over_is_growth(
  pairing: Pairing,
  baseline: Snapshot,
  current: Snapshot,
  successors: Map<Text, Text>,
  contents: Contents,
) {
  require pairing.leaves_only_surplus()
  require every entry in entries_of(pairing.current) {
    entry.path == entry.warning.path
      and entry.is_from(current, contents)
      and pairing.growth_of(entry) == growth(entry.warning, baseline, current, successors)
  }

  claim every warning in left_over(pairing.current) {
    left_over(pairing.current).count(other => is_like(other, warning, current))
      <= growth(warning, baseline, current, successors)
  }

  prove every slot in pairing.current {
    slot.is_matched
      or left_over(pairing.current).count(other => is_like(other, slot.entry.warning, current))
        <= growth(slot.entry.warning, baseline, current, successors)
  }
}

proof fn split_count(slots: [Slot], kind: Kind) {
  claim kind_count(entries_of(slots), kind)
    == slots.count(slot => slot.is_matched and slot.entry.kind() == kind)
      + slots.count(slot => not slot.is_matched and slot.entry.kind() == kind)
}
