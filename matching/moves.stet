// Matches the warnings whose lines moved to another text.
import json { Json }
import ./entry { Entry }
import ./evidence { Match }
import ./options { WitnessCount }
import ./pairing { Pairing, Slot }
import ./snapshot { Snapshot, Warning }
import ./witnesses { Source, Trail, Witness }
import ./words

// How many warnings moved from an old text to a current one. The paths are the same if the old text
// is no longer the one that has its path.
pub data Move { old_path: Text, path: Text, warnings: Size }

pub Move is Json

pub fn between_texts(matches: [Match]) -> List<Move> {
  var counts = Map<(Text, Text), Int>()
  for found in matches {
    if found.evidence is :move(_, _) { counts.increment((found.before.path, found.after.path)) }
  }

  counts.keys()
    .sorted()
    .map(paths => Move { old_path: paths.0, path: paths.1, warnings: counts[paths] })
}

// What two warnings have to share, for one to have moved to the other.
data Look { rule: Text, content: Size, wording: List<u8> }

fn Look.new(entry: Entry) -> Look {
  Look {
    rule: entry.warning.rule,
    content: entry.content,
    wording: words.wording(entry.warning.message),
  }
}

// The indexes of the current warnings that may have moved, by their look and then their receiver.
type Targets = Map<Look, Map<Size, List<Size>>>

// How well a current warning fits an old one. The later fields only break ties.
data Fit { witnesses: Size, has_same_message: Bool, has_same_column: Bool }

Fit is Ordered

fn Fit.new(before: Warning, after: Warning, witnesses: Size) -> Fit {
  Fit {
    witnesses,
    has_same_message: before.message == after.message,
    has_same_column: before.column == after.column,
  }
}

// An old warning that's waiting for its turn. No current one that's left fits it above `at_best`.
data Mover { before: Size, witnesses: List<Witness>, at_best: Fit }

fn comes_first(a: Mover, b: Mover) -> Bool {
  a.at_best > b.at_best or (a.at_best == b.at_best and a.before < b.before)
}

// Always links the best pair that's left. There can be an offer for every pair, so they aren't
// kept. Instead an old warning that finds less than it hoped for goes back in the queue.
pub fn link_moved(
  edit pairing: Pairing,
  baseline: Snapshot,
  current: Snapshot,
  successors: Map<Text, Text>,
  needed: WitnessCount,
) {
  (targets, receivers) = find_targets(pairing)
  if targets.is_empty() { return }

  var trail = Trail(receivers, baseline, current, successors)
  var sources = Map<Text, Source>(), queue = Heap<Mover>()
  for before, slot in pairing.baseline {
    if slot.is_matched or not targets.has(Look(slot.entry)) { continue }
    Warning { path, line, .. } = slot.entry.warning
    witnesses = sources
      .get_or_insert_by(path, () => Source(path, baseline, current, successors, trail))
      .witnesses(line)
    at_best = Fit { witnesses: witnesses.size, has_same_message: true, has_same_column: true }
    if witnesses.size >= needed {
      queue.push(Mover { before, witnesses, at_best }, comes_first)
    }
  }

  while queue.pop(comes_first) is some(mover) {
    trail.follow(mover.witnesses)
    (after, fit) = best_target(pairing, mover.before, targets, trail, needed) else continue
    if fit < mover.at_best {
      queue.push(Mover { ..mover, at_best: fit }, comes_first)
    } else {
      pairing.link(mover.before, after, :move(pairing.current[after].entry.written, fit.witnesses))
    }
  }
}

// Also returns the paths of the texts that they're in. Most comparisons have none, and then no text
// has to be read again.
fn find_targets(pairing: Pairing) -> (Targets, Set<Text>) {
  var looks = Set<Look>(), targets = Targets(), receivers = Set<Text>()
  for slot in pairing.baseline {
    if not slot.is_matched { looks.add(Look(slot.entry)) }
  }

  for after, slot in pairing.current {
    if slot.is_matched or not looks.has(Look(slot.entry)) { continue }
    receivers.add(slot.entry.warning.path)
    receiver = receivers.position(slot.entry.warning.path) else panic("it was just added")
    targets.get_or_insert(Look(slot.entry), Map()).get_or_insert(receiver, []).push(after)
  }

  (targets, receivers)
}

// The current warning that fits an old one best, or the earliest of those, and how well it fits.
// The trail has to have followed the old one's witnesses.
fn best_target(
  pairing: Pairing,
  before: Size,
  targets: Targets,
  trail: Trail,
  needed: WitnessCount,
) -> (Size, Fit)? {
  was = pairing.baseline[before].entry
  alike = try targets.get(Look(was))
  var best: (Size, Fit)? = none
  for receiver in trail.reached {
    for after in alike.get(receiver) else continue {
      if pairing.current[after].is_matched { continue }
      now = pairing.current[after].entry
      witnesses = trail.moved_with(receiver, now.warning.line)
      if witnesses < needed { continue }
      fit = Fit(was.warning, now.warning, witnesses)
      if best is some((leader, to_beat)) and (fit, leader) <= (to_beat, after) { continue }
      best = (after, fit)
    }
  }

  best
}
