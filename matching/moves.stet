// Finds the unmatched warnings whose lines moved to another text.
import json { Json }
import ./entry { Entry }
import ./evidence { Match }
import ./options { WitnessCount }
import ./pairing { Pairing, Slot }
import ./snapshot { Warning }
import ./spare { Spare }
import ./witnesses { Source, Texts, Trail, Witness }
import ./words

// How many warnings moved from an old text to a current one. The paths are the same if the old text
// is no longer the one that has its path.
pub data Move { old_path: Text, path: Text, warnings: Size }

pub Move is Json

pub fn between_texts(matches: [Match]) -> List<Move> {
  var counts = Map<(Text, Text), Int>()
  for found in matches {
    if found.evidence is :move(_, _) { counts.increment((found.before.path, found.after.path)) }
  }

  counts.keys()
    .sorted()
    .map(paths => Move { old_path: paths.0, path: paths.1, warnings: counts[paths] })
}

// What two warnings have to share, for one to have moved to the other.
data Look { rule: Text, content: Size, wording: List<u8> }

fn Look.new(entry: Entry) -> Look {
  Look {
    rule: entry.warning.rule,
    content: entry.content,
    wording: words.wording(entry.warning.message),
  }
}

// The indexes of the current warnings that may have moved, by their look and then their receiver.
type Targets = Map<Look, Map<Size, List<Size>>>

// How well a current warning fits an old one. The later fields only break ties.
data Fit { witnesses: Size, has_same_message: Bool, has_same_column: Bool }

Fit is Ordered

fn Fit.new(before: Warning, after: Warning, witnesses: Size) -> Fit {
  Fit {
    witnesses,
    has_same_message: before.message == after.message,
    has_same_column: before.column == after.column,
  }
}

// An old warning that's waiting for its turn. No current one that's left fits it above `at_best`.
data Mover { before: Size, witnesses: List<Witness>, at_best: Fit }

fn comes_first(a: Mover, b: Mover) -> Bool {
  a.at_best > b.at_best or (a.at_best == b.at_best and a.before < b.before)
}

// The indexes of an old warning and a current one, which no other Found has.
pub data Found { before: Size, after: Size, witnesses: WitnessCount }

// Always takes the best pair that's left. There can be an offer for every pair, so they aren't
// kept. Instead an old warning that finds less than it hoped for goes back in the queue.
pub fn find(
  pairing: Pairing,
  take spare: Spare,
  texts: Texts,
  needed: WitnessCount,
) -> List<Found> {
  (targets, receivers) = find_targets(pairing, spare)
  if targets.is_empty() { return [] }

  var trail = Trail(receivers, texts)
  var sources = Map<Text, Source>(), queue = Heap<Mover>()
  for before, slot in pairing.baseline {
    was = slot.entry
    if not spare.can_leave(before) or not targets.has(Look(was)) { continue }
    source =
      sources.get_or_insert_by(was.warning.path, () => Source(was.warning.path, texts, trail))
    witnesses = source.witnesses(was.warning.line)
    at_best = Fit { witnesses: witnesses.size, has_same_message: true, has_same_column: true }
    if witnesses.size >= needed {
      queue.push(Mover { before, witnesses, at_best }, comes_first)
    }
  }

  var found = List<Found>()
  while queue.pop(comes_first) is some(mover) {
    if not spare.can_leave(mover.before) { continue }
    trail.follow(mover.witnesses)
    was = pairing.baseline[mover.before].entry
    (after, fit) = best_target(was, pairing.current, spare, targets, trail, needed) else continue
    if fit < mover.at_best {
      queue.push(Mover { ..mover, at_best: fit }, comes_first)
    } else {
      spare.record_move(mover.before, after)
      found.push(Found { before: mover.before, after, witnesses: fit.witnesses })
    }
  }

  found
}

// Also returns the paths of the texts that they're in. Most comparisons have none, and then no text
// has to be read again.
fn find_targets(pairing: Pairing, spare: Spare) -> (Targets, Set<Text>) {
  var looks = Set<Look>(), targets = Targets(), receivers = Set<Text>()
  for before, slot in pairing.baseline {
    if spare.can_leave(before) { looks.add(Look(slot.entry)) }
  }

  for after, slot in pairing.current {
    now = slot.entry
    if not spare.can_arrive(after) or not looks.has(Look(now)) { continue }
    receivers.add(now.warning.path)
    receiver = receivers.position(now.warning.path) else panic("it was just added")
    targets.get_or_insert(Look(now), Map()).get_or_insert(receiver, []).push(after)
  }

  (targets, receivers)
}

// The current warning that fits an old one best, or the earliest of those, and how well it fits.
// The trail has to have followed the old one's witnesses.
fn best_target(
  was: Entry,
  current: [Slot],
  spare: Spare,
  targets: Targets,
  trail: Trail,
  needed: WitnessCount,
) -> (Size, Fit)? {
  alike = try targets.get(Look(was))
  var best: (Size, Fit)? = none
  for receiver in trail.reached {
    for after in alike.get(receiver) else continue {
      if not spare.can_arrive(after) { continue }
      now = current[after].entry
      witnesses = trail.moved_with(receiver, now.warning.line)
      if witnesses < needed { continue }
      fit = Fit(was.warning, now.warning, witnesses)
      if best is some((leader, to_beat)) and (fit, leader) <= (to_beat, after) { continue }
      best = (after, fit)
    }
  }

  best
}
