// Finds the unmatched warnings whose lines were edited, by their surroundings.
import ./alignment { CopiedLine, Sides, Surroundings }
import ./best_first { Offer }
import ./entry { Copies, Entry }
import ./evidence { EditedLine }
import ./options { Percent }
import ./pairing { Slot, entries_of }
import ./snapshot { Warning }
import ./words { Vocabulary, Words }

// The indexes of an old warning and a current one, which no other Found has.
pub data Found { before: Size, after: Size, edited: EditedLine }

// What two warnings have to share for their lines to be compared. This is the weakest evidence, so
// it includes the wording. Otherwise one unused import would excuse another that took its place.
data Neighborhood { path: Text?, rule: Text, wording: List<u8>, surroundings: Surroundings }

// How well a current warning fits an old one. The later fields choose among the warnings on one
// line, and the message comes first because an edit shifts the columns.
data Fit { likeness: Percent, has_same_message: Bool, has_same_column: Bool }

Fit is Ordered

fn Fit.new(before: Warning, after: Warning, likeness: Percent) -> Fit {
  Fit {
    likeness,
    has_same_message: before.message == after.message,
    has_same_column: before.column == after.column,
  }
}

pub fn find(baseline: [Slot], current: [Slot], sides: Sides, min_likeness: Percent) -> List<Found> {
  claim every found in result {
    found.is_sound(entries_of(baseline), entries_of(current), min_likeness)
  }

  var found = List<Found>()
  current_groups = neighborhoods(current, sides)
  for neighborhood, befores in neighborhoods(baseline, sides) {
    afters = current_groups.get(neighborhood) else continue

    var vocabulary = Vocabulary()
    old_words = befores.map(at => vocabulary.words_of(baseline[at].entry.written))
    new_words = afters.map(at => vocabulary.words_of(current[at].entry.written))
    chosen = best_first.pair(befores.size, left => {
      offers(
        baseline[befores[left]].entry.warning,
        old_words[left],
        current,
        afters,
        new_words,
        min_likeness,
      )
    })

    prove every choice in chosen {
      if choice is some(offer) { offer.score.likeness >= min_likeness }
    }

    prove every at in befores {
      at < baseline.size and is_in(baseline[at].entry, neighborhood)
    }

    prove every at in afters { at < current.size and is_in(current[at].entry, neighborhood) }
    for left, choice in chosen {
      offer = choice else continue
      (before, after) = (befores[left], afters[offer.right])
      (was, now) = (baseline[before].entry, current[after].entry)
      edited = edited_line(was, now, offer.score.likeness, neighborhood.surroundings)
      found.push(Found { before, after, edited })
    }
  }

  found
}

fn offers(
  was: Warning,
  old_line: Words,
  current: [Slot],
  afters: [Size],
  lines: [Words],
  min_likeness: Percent,
) -> List<Offer<Fit>> {
  claim every offer in result { offer.score.likeness >= min_likeness }

  var found = List<Offer<Fit>>()
  for right, line in lines {
    likeness = words.likeness(old_line, line)
    if likeness >= min_likeness {
      found.push(Offer { right, score: Fit(was, current[afters[right]].entry.warning, likeness) })
    }
  }

  found
}

// A current warning, and a copied line that it shares with an old one.
data Neighbor { after: Size, surroundings: Surroundings }

// Inserting a copy of a landmark stops it from being one. So that this can't make a warning look
// new, two lines also share their surroundings if one is beside a line and the other beside a copy.
pub fn find_beside_copies(
  baseline: [Slot],
  current: [Slot],
  copies: Copies,
  min_likeness: Percent,
) -> List<Found> {
  claim every found in result {
    found.is_sound(entries_of(baseline), entries_of(current), min_likeness)
  }

  var vocabulary = Vocabulary()
  old_words = baseline.map(slot => vocabulary.words_of(open_line(slot)))
  new_words = current.map(slot => vocabulary.words_of(open_line(slot)))
  groups = neighborhoods(current, :above)
  chosen = best_first.pair(baseline.size, before => {
    neighbors(baseline[before], current, groups, copies)
      .map(neighbor => Offer {
        right: neighbor.after,
        score: Fit(
          baseline[before].entry.warning,
          current[neighbor.after].entry.warning,
          words.likeness(old_words[before], new_words[neighbor.after]),
        ),
      })
      .filter(offer => offer.score.likeness >= min_likeness)
  })

  var found = List<Found>()
  prove every choice in chosen {
    if choice is some(offer) { offer.score.likeness >= min_likeness }
  }

  for before, choice in chosen {
    offer = choice else continue
    neighbor = neighbors(baseline[before], current, groups, copies)
        .first_where(other => other.after == offer.right)
      else panic("an offer has a neighbor")
    (was, now) = (baseline[before].entry, current[offer.right].entry)
    edited = edited_line(was, now, offer.score.likeness, neighbor.surroundings)
    found.push(Found { before, after: offer.right, edited })
  }

  found
}

// `groups` has the current warnings by the landmark above them.
fn neighbors(
  before: Slot,
  current: [Slot],
  groups: Map<Neighborhood, List<Size>>,
  copies: Copies,
) -> List<Neighbor> {
  claim if are_grouped(current, groups) {
    every neighbor in result {
      neighbor.after < current.size and are_alike(before.entry, current[neighbor.after].entry)
    }
  }

  var found = List<Neighbor>()
  if not is_open(before) { return found }
  place = before.entry.place else return found
  path = before.entry.path else return found
  beside = copies.get(path)?.get(place.above) else return found

  old_line = before.entry.warning.line
  for copied in outermost(beside, old_line) {
    afters =
      groups.get(neighborhood_of(before.entry, Surroundings { above: copied.above })) else continue
    for after in afters {
      line = current[after].entry.warning.line
      if copied.old_line < old_line and copied.line < line {
        found.push(Neighbor { after, surroundings: Surroundings { above: copied.line } })
      } else if copied.old_line > old_line and copied.line > line {
        found.push(Neighbor { after, surroundings: Surroundings { below: copied.line } })
      }
    }
  }

  found
}

// Between two landmarks, a line that's below any of some copies is below the first, and one that's
// above any is above the last. Leaving out the rest keeps a large copied block from being slow.
fn outermost(copies: [CopiedLine], old_line: Size) -> List<CopiedLine> {
  var first = Map<Size, CopiedLine>(), last = Map<Size, CopiedLine>()
  for copied in copies {
    if copied.old_line < old_line and not first.has(copied.above) { first[copied.above] = copied }
    if copied.old_line > old_line { last[copied.above] = copied }
  }

  first.values() + last.values()
}

fn edited_line(was: Entry, now: Entry, likeness: Percent, beside: Surroundings) -> EditedLine {
  EditedLine {
    was: was.written,
    now: now.written,
    likeness,
    line_above: beside.above,
    line_below: beside.below,
  }
}

fn is_open(slot: Slot) -> Bool {
  not slot.is_matched and slot.entry.place is some(place) and place.may_be_edited
}

// The other lines are never compared, so they needn't be split into words.
fn open_line(slot: Slot) -> Str {
  if is_open(slot) { slot.entry.written } else { "" }
}

fn neighborhoods(slots: [Slot], sides: Sides) -> Map<Neighborhood, List<Size>> {
  claim are_grouped(slots, result)

  var groups = Map<Neighborhood, List<Size>>()
  for at, slot in slots {
    if is_open(slot) and slot.entry.place is some(place) {
      groups.get_or_insert(neighborhood_of(slot.entry, place.surroundings(sides)), []).push(at)
    }
  }

  groups
}

fn neighborhood_of(entry: Entry, surroundings: Surroundings) -> Neighborhood {
  Neighborhood {
    path: entry.path,
    rule: entry.warning.rule,
    wording: words.wording(entry.warning.message),
    surroundings,
  }
}

// The rest is for the proofs.

pub spec fn Found.is_sound(self, baseline: [Entry], current: [Entry], min_likeness: Int) -> Bool {
  @before < baseline.size
    and @after < current.size
    and baseline[@before].may_excuse(current[@after], :surroundings(@edited), min_likeness)
}

spec fn are_grouped(slots: [Slot], groups: Map<Neighborhood, List<Size>>) -> Bool {
  every neighborhood, group in groups {
    every at in group { at < slots.size and is_in(slots[at].entry, neighborhood) }
  }
}

spec fn is_in(entry: Entry, neighborhood: Neighborhood) -> Bool {
  entry.path == neighborhood.path
    and entry.warning.rule == neighborhood.rule
    and words.without_numbers(entry.warning.message) == neighborhood.wording
}

spec fn are_alike(before: Entry, after: Entry) -> Bool {
  before.path == after.path
    and before.warning.rule == after.warning.rule
    and words.without_numbers(before.warning.message)
      == words.without_numbers(after.warning.message)
}
