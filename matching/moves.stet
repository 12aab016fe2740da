// Finds the unmatched warnings whose lines moved to another text.
import json { Json }
import ./entry { Entry }
import ./evidence { Match }
import ./identity { has_lost_a_line, is_on_a_line }
import ./options { Options, WitnessCount }
import ./pairing { Pairing, Slot, entries_of }
import ./snapshot { Snapshot, Warning }
import ./spare { Spare }
import ./texts { Texts }
import ./witnesses { Source, Trail, Witness }
import ./words

// How many warnings moved from an old text to a current one. The paths are the same if the old text
// is no longer the one that has its path.
pub data Move { old_path: Text, path: Text, warnings: Size }

pub Move is Json

pub fn between_texts(matches: [Match]) -> List<Move> {
  var counts = Map<(Text, Text), Int>()
  for found in matches {
    if found.evidence is :move(_, _) { counts.increment((found.before.path, found.after.path)) }
  }

  counts.keys()
    .sorted()
    .map(paths => Move { old_path: paths.0, path: paths.1, warnings: counts[paths] })
}

// What two warnings have to share, for one to have moved to the other.
data Look { rule: Text, content: Size, wording: List<u8> }

fn Look.new(entry: Entry) -> Look {
  Look {
    rule: entry.warning.rule,
    content: entry.content,
    wording: words.wording(entry.warning.message),
  }
}

// The indexes of the current warnings that may have moved, by their look and then their receiver.
type Targets = Map<Look, Map<Size, List<Size>>>

// How well a current warning fits an old one. The later fields only break ties.
data Fit { witnesses: Size, has_same_message: Bool, has_same_column: Bool }

Fit is Ordered

fn Fit.new(before: Warning, after: Warning, witnesses: Size) -> Fit {
  Fit {
    witnesses,
    has_same_message: before.message == after.message,
    has_same_column: before.column == after.column,
  }
}

// An old warning that's waiting for its turn. No current one that's left fits it above `at_best`.
data Mover { before: Size, witnesses: List<Witness>, at_best: Fit }

fn comes_first(a: Mover, b: Mover) -> Bool {
  a.at_best > b.at_best or (a.at_best == b.at_best and a.before < b.before)
}

// The indexes of an old warning and a current one, which no other Found has.
pub data Found { before: Size, after: Size, witnesses: WitnessCount }

// The warnings that may be halves of moves, before any are paired.
pub type Search { movers: List<Mover>, targets: Targets, trail: Trail, needed: WitnessCount }

// This is none if no text has gained a warning like one that was lost. That's so in most
// comparisons, and then no text has to be read again.
pub fn start_search(pairing: Pairing, spare: Spare, texts: Texts, needed: WitnessCount) -> Search? {
  claim if result is some(search) {
    search.is_for(pairing) and search.is_sound(pairing, texts, needed)
  }

  (targets, receivers) = find_targets(pairing, spare)
  if targets.is_empty() { return none }

  trail = Trail(receivers, texts)
  movers = find_movers(pairing.baseline, spare, targets, texts, trail, needed)
  Search { movers, targets, trail, needed }
}

// The indexes of the old warnings that may have moved, whether or not they'll be chosen.
pub fn Search.possible_movers(self) -> List<Size> { @movers.map(mover => mover.before) }

// Always takes the best pair that's left. There can be an offer for every pair, so they aren't
// kept. Instead an old warning that finds less than it hoped for goes back in the queue.
pub fn Search.best_moves(take self, pairing: Pairing, take spare: Spare) -> List<Found> {
  proved require @is_for(pairing)
  claim every found in result { (old self).allows(found, pairing) }

  var Search { movers, targets, trail, needed } = take self
  var queue = Heap.of(movers, comes_first), found = List<Found>()
  while queue.pop(comes_first) is some(mover) {
    invariant every waiting in queue.items() {
      any first in old @movers { first.before == waiting.before }
    }

    if not spare.can_leave(mover.before) { continue }
    trail.follow(mover.witnesses)
    was = pairing.baseline[mover.before].entry
    (after, fit) = best_target(was, pairing.current, spare, targets, trail, needed) else continue
    if fit < mover.at_best {
      queue.push(Mover { ..mover, at_best: fit }, comes_first)
    } else {
      spare.record_move(mover.before, after)
      found.push(Found { before: mover.before, after, witnesses: fit.witnesses })
    }
  }

  found
}

// Also returns the paths of the texts that they're in.
fn find_targets(pairing: Pairing, spare: Spare) -> (Targets, Set<Text>) {
  claim are_grouped(pairing.current, result.0)

  var looks = Set<Look>(), targets = Targets(), receivers = Set<Text>()
  for before, slot in pairing.baseline {
    if spare.is_lost(before) { looks.add(Look(slot.entry)) }
  }

  for after, slot in pairing.current {
    now = slot.entry
    if not spare.is_gained(after) or not looks.has(Look(now)) { continue }
    receivers.add(now.warning.path)
    receiver = receivers.position(now.warning.path) else panic("it was just added")
    targets.get_or_insert(Look(now), Map()).get_or_insert(receiver, []).push(after)
  }

  (targets, receivers)
}

// The old warnings that have a target, and enough witnesses that have left their texts.
fn find_movers(
  baseline: [Slot],
  spare: Spare,
  targets: Targets,
  texts: Texts,
  trail: Trail,
  needed: WitnessCount,
) -> List<Mover> {
  claim every mover in result { mover.may_have_left(baseline, texts) }

  var sources = Map<Text, Source>(), found = List<Mover>()
  for before, slot in baseline {
    invariant every path, source in sources { source.describes(path, texts) }

    if not spare.is_lost(before) or not targets.has(Look(slot.entry)) { continue }
    Warning { path, line, .. } = slot.entry.warning
    if not sources.has(path) { sources[path] = Source(path, texts, trail) }
    witnesses = sources[path].witnesses(line)
    at_best = Fit { witnesses: witnesses.size, has_same_message: true, has_same_column: true }
    if witnesses.size >= needed { found.push(Mover { before, witnesses, at_best }) }
  }

  found
}

// The current warning that fits an old one best, or the earliest of those, and how well it fits.
// The trail has to have followed the old one's witnesses.
fn best_target(
  was: Entry,
  current: [Slot],
  spare: Spare,
  targets: Targets,
  trail: Trail,
  needed: WitnessCount,
) -> (Size, Fit)? {
  proved require are_grouped(current, targets)
  claim if result is some((after, fit)) {
    after < current.size and are_alike(was, current[after].entry) and fit.witnesses >= needed
  }

  alike = try targets.get(Look(was))
  var best: (Size, Fit)? = none
  for receiver in trail.reached {
    if best is some((_, to_beat)) and trail.held_by(receiver) < to_beat.witnesses { continue }
    for after in alike.get(receiver) else continue {
      if not spare.can_arrive(after) { continue }
      now = current[after].entry
      witnesses = trail.moved_with(receiver, now.warning.line)
      if witnesses < needed or now.path == was.path { continue }
      fit = Fit(was.warning, now.warning, witnesses)
      if best is some((leader, to_beat)) and (fit, leader) <= (to_beat, after) { continue }
      best = (after, fit)
    }
  }

  best
}

// The rest is for the proofs.

// Whether a match isn't a move, or is one that the options and the old text allow.
pub spec fn is_allowed(
  found: Match,
  baseline: Snapshot,
  current: Snapshot,
  successors: Map<Text, Text>,
  options: Options,
) -> Bool {
  :move(_, witnesses) = found.evidence else return true
  options.min_moved_witnesses is some(needed)
    and witnesses >= needed
    and is_on_a_line(found.before, baseline)
    and has_lost_a_line(found.before.path, baseline, current, successors)
}

pub spec fn Search.is_for(self, pairing: Pairing) -> Bool { are_grouped(pairing.current, @targets) }

pub spec fn Search.is_sound(self, pairing: Pairing, texts: Texts, needed: Int) -> Bool {
  @needed == needed and every mover in @movers { mover.may_have_left(pairing.baseline, texts) }
}

pub spec fn Search.allows(self, found: Found, pairing: Pairing) -> Bool {
  found.before < pairing.baseline.size
    and found.after < pairing.current.size
    and are_alike(pairing.baseline[found.before].entry, pairing.current[found.after].entry)
    and found.witnesses >= @needed
    and any mover in @movers { mover.before == found.before }
}

spec fn Mover.may_have_left(self, baseline: [Slot], texts: Texts) -> Bool {
  @before < baseline.size and texts.may_have_left(baseline[@before].entry.warning)
}

spec fn are_grouped(slots: [Slot], targets: Targets) -> Bool {
  every look, by_receiver in targets {
    every _, group in by_receiver {
      every at in group { at < slots.size and has_look(slots[at].entry, look) }
    }
  }
}

spec fn has_look(entry: Entry, look: Look) -> Bool {
  entry.warning.rule == look.rule
    and entry.content == look.content
    and words.without_numbers(entry.warning.message) == look.wording
}

spec fn are_alike(before: Entry, after: Entry) -> Bool {
  before.path != after.path
    and before.warning.rule == after.warning.rule
    and before.content == after.content
    and words.without_numbers(before.warning.message)
      == words.without_numbers(after.warning.message)
}
