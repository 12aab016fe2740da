// Finds the unmatched warnings whose lines were edited, by their surroundings.
import ./alignment { CopiedLine, CurrentLine, OldLine, Sides, Surroundings }
import ./best_first { Choices, Offer }
import ./entry { Copies, Entry }
import ./evidence { EditedLine }
import ./options { Percent }
import ./pairing { Slot, entries_of }
import ./snapshot { Warning }
import ./twins
import ./words { Vocabulary, Words }

// The indexes of an old warning and a current one, which no other Found has.
pub data Found { before: Size, after: Size, edited: EditedLine }

// What two warnings have to share for their lines to be compared. This is the weakest evidence, so
// it includes the wording. Otherwise one unused import would excuse another that took its place.
data Neighborhood { path: Text?, rule: Text, wording: List<u8>, surroundings: Surroundings }

// How well a current warning fits an old one. The later fields choose among the warnings on one
// line, and the message comes first because an edit shifts the columns.
data Fit { likeness: Percent, has_same_message: Bool, has_same_column: Bool }

Fit is Ordered

fn Fit.new(before: Warning, after: Warning, likeness: Percent) -> Fit {
  Fit {
    likeness,
    has_same_message: before.message == after.message,
    has_same_column: before.column == after.column,
  }
}

// A current warning, and the landmarks or the copied line that it shares with an old one.
data Neighbor { after: Size, surroundings: Surroundings }

pub fn find(baseline: [Slot], current: [Slot], sides: Sides, min_likeness: Percent) -> List<Found> {
  claim every found in result {
    found.is_sound(entries_of(baseline), entries_of(current), min_likeness)
  }

  groups = neighborhoods(current, sides)
  best_neighbors(baseline, current, min_likeness, before => beside_landmarks(before, groups, sides))
}

// Inserting a copy of a landmark stops it from being one. So that this can't make a warning look
// new, two lines also share their surroundings if one is beside a line and the other beside a copy.
pub fn find_beside_copies(
  baseline: [Slot],
  current: [Slot],
  copies: Copies,
  min_likeness: Percent,
) -> List<Found> {
  claim every found in result {
    found.is_sound(entries_of(baseline), entries_of(current), min_likeness)
  }

  groups = neighborhoods(current, :above)
  best_neighbors(
    baseline,
    current,
    min_likeness,
    before => beside_copies(before, current, groups, copies),
  )
}

// Pairs each old warning that's still open with the neighbor that fits it best.
fn best_neighbors(
  baseline: [Slot],
  current: [Slot],
  min_likeness: Percent,
  neighbors_of: pure fn(Slot) -> List<Neighbor>,
) -> List<Found> {
  proved require every before in baseline {
    if neighbors_of(before) returns neighbors { are_like(neighbors, before, current) }
  }

  claim every found in result {
    found.is_sound(entries_of(baseline), entries_of(current), min_likeness)
  }

  var choices = Choices<Fit>.new(baseline.size), comparer = Comparer(baseline, current)
  var beside = List.filled(baseline.size, Surroundings {})
  while choices.next_turn() is some(before) {
    invariant choices.chosen.size == baseline.size
    invariant every at, choice in choices.chosen {
      if choice is some(offer) { is_allowed(offer, baseline[at], current, min_likeness) }
    }

    if not is_open(baseline[before]) { continue }
    var best: Offer<Fit>? = none
    for Neighbor { after, surroundings } in neighbors_of(baseline[before]) {
      invariant if best is some(offer) {
        is_allowed(offer, baseline[before], current, min_likeness)
      }

      likeness = comparer.likeness(before, after)
      if likeness < min_likeness { continue }
      score = Fit(baseline[before].entry.warning, current[after].entry.warning, likeness)
      if choices.improves_on(before, Offer { right: after, score }, best)
          and may_be_edit(baseline[before].entry, current[after].entry) {
        best = Offer { right: after, score }
        beside[before] = surroundings
      }
    }

    if best is some(offer) { choices.choose(before, offer) }
  }

  var found = List<Found>()
  for before, choice in choices.chosen {
    offer = choice else continue
    (was, now) = (baseline[before].entry, current[offer.right].entry)
    edited = edited_line(was, now, offer.score.likeness, beside[before])
    found.push(Found { before, after: offer.right, edited })
  }

  found
}

fn beside_landmarks(
  before: Slot,
  groups: Map<Neighborhood, List<Size>>,
  sides: Sides,
) -> List<Neighbor> {
  place = before.entry.place else return []
  surroundings = place.surroundings(sides)
  afters = groups.get(neighborhood_of(before.entry, surroundings)) else return []
  afters.map(after => Neighbor { after, surroundings })
}

// `groups` has the current warnings by the landmark above them.
fn beside_copies(
  before: Slot,
  current: [Slot],
  groups: Map<Neighborhood, List<Size>>,
  copies: Copies,
) -> List<Neighbor> {
  claim if are_grouped(current, groups) { are_like(result, before, current) }

  var found = List<Neighbor>()
  place = before.entry.place else return found
  path = before.entry.path else return found
  beside = copies.get(path)?.get(place.above) else return found

  old_line = before.entry.warning.line
  for copied in outermost(beside, old_line) {
    afters =
      groups.get(neighborhood_of(before.entry, Surroundings { above: copied.above })) else continue
    for after in afters {
      line = current[after].entry.warning.line
      if copied.old_line < old_line and copied.line < line {
        found.push(Neighbor { after, surroundings: Surroundings { above: copied.line } })
      } else if copied.old_line > old_line and copied.line > line {
        found.push(Neighbor { after, surroundings: Surroundings { below: copied.line } })
      }
    }
  }

  found
}

// Between two landmarks, a line that's below any of some copies is below the first, and one that's
// above any is above the last. Leaving out the rest keeps a large copied block from being slow.
fn outermost(copies: [CopiedLine], old_line: OldLine) -> List<CopiedLine> {
  var first = Map<CurrentLine, CopiedLine>(), last = Map<CurrentLine, CopiedLine>()
  for copied in copies {
    if copied.old_line < old_line and not first.has(copied.above) { first[copied.above] = copied }
    if copied.old_line > old_line { last[copied.above] = copied }
  }

  first.values() + last.values()
}

fn edited_line(was: Entry, now: Entry, likeness: Percent, beside: Surroundings) -> EditedLine {
  EditedLine {
    was: was.written,
    now: now.written,
    likeness,
    line_above: beside.above,
    line_below: beside.below,
  }
}

fn may_be_edit(before: Entry, after: Entry) -> Bool {
  before.place?.twins is some(was)
    and after.place?.twins is some(now)
    and twins.may_be_edit(was, now)
}

fn is_open(slot: Slot) -> Bool {
  not slot.is_matched and slot.entry.place is some(place) and place.twins is not none
}

// Compares the lines of open warnings. A minified text has thousands of them on one long line, so
// each line is split into words once, and isn't compared with the same line twice in a row.
type Comparer {
  baseline: OpenLines,
  current: OpenLines,
  // The old line that each current one was last compared with, and how alike they were.
  latest: List<(Size, Percent)?>,
}

// The words of each line that has an open warning, and which of those each warning is on.
type OpenLines { words: List<Words>, line_of: List<Size?> }

fn OpenLines.new(slots: [Slot], edit vocabulary: Vocabulary) -> OpenLines {
  var found = OpenLines { words: [], line_of: List.filled(slots.size, none) }
  var previous: Size? = none
  for at, slot in slots {
    if not is_open(slot) { continue }
    is_repeat = previous is some(other) and slots[other].entry.is_on_line_of(slot.entry.warning)
    if not is_repeat { found.words.push(vocabulary.words_of(slot.entry.written)) }
    found.line_of[at] = found.words.size - 1
    previous = at
  }

  found
}

fn Comparer.new(baseline: [Slot], current: [Slot]) -> Comparer {
  var vocabulary = Vocabulary()
  old_lines = OpenLines(baseline, edit vocabulary)
  new_lines = OpenLines(current, edit vocabulary)
  latest = List<(Size, Percent)?>.filled(new_lines.words.size, none)
  Comparer { baseline: old_lines, current: new_lines, latest }
}

fn Comparer.likeness(edit self, before: Size, after: Size) -> Percent {
  was = @baseline.line_of[before] else panic("only open warnings are compared")
  now = @current.line_of[after] else panic("only open warnings are compared")
  if @latest[now] is some((line, likeness)) and line == was { return likeness }

  likeness = words.likeness(@baseline.words[was], @current.words[now])
  @latest[now] = (was, likeness)
  likeness
}

fn neighborhoods(slots: [Slot], sides: Sides) -> Map<Neighborhood, List<Size>> {
  claim are_grouped(slots, result)

  var groups = Map<Neighborhood, List<Size>>()
  for at, slot in slots {
    if is_open(slot) and slot.entry.place is some(place) {
      groups.get_or_insert(neighborhood_of(slot.entry, place.surroundings(sides)), []).push(at)
    }
  }

  groups
}

fn neighborhood_of(entry: Entry, surroundings: Surroundings) -> Neighborhood {
  Neighborhood {
    path: entry.path,
    rule: entry.warning.rule,
    wording: words.wording(entry.warning.message),
    surroundings,
  }
}

// The rest is for the proofs.

pub spec fn Found.is_sound(self, baseline: [Entry], current: [Entry], min_likeness: Int) -> Bool {
  @before < baseline.size
    and @after < current.size
    and baseline[@before].may_excuse(current[@after], :surroundings(@edited), min_likeness)
}

spec fn are_grouped(slots: [Slot], groups: Map<Neighborhood, List<Size>>) -> Bool {
  every neighborhood, group in groups {
    every at in group { at < slots.size and is_in(slots[at].entry, neighborhood) }
  }
}

spec fn is_in(entry: Entry, neighborhood: Neighborhood) -> Bool {
  entry.path == neighborhood.path
    and entry.warning.rule == neighborhood.rule
    and words.without_numbers(entry.warning.message) == neighborhood.wording
}

spec fn are_like(neighbors: [Neighbor], before: Slot, current: [Slot]) -> Bool {
  every neighbor in neighbors {
    neighbor.after < current.size and are_alike(before.entry, current[neighbor.after].entry)
  }
}

spec fn is_allowed(offer: Offer<Fit>, before: Slot, current: [Slot], min_likeness: Int) -> Bool {
  offer.right < current.size
    and are_alike(before.entry, current[offer.right].entry)
    and offer.score.likeness >= min_likeness
}

spec fn are_alike(before: Entry, after: Entry) -> Bool {
  before.path == after.path
    and before.warning.rule == after.warning.rule
    and words.without_numbers(before.warning.message)
      == words.without_numbers(after.warning.message)
}
