// Finds the unmatched warnings whose lines were edited, by their surroundings.
import ./alignment { CopiedLine, Sides, Surroundings }
import ./best_first { Offer }
import ./entry { Copies, Entry }
import ./evidence { EditedLine }
import ./options { Percent }
import ./pairing { Slot }
import ./words { Vocabulary }

// The indexes of an old warning and a current one, which no other Found has.
pub data Found { before: Size, after: Size, edited: EditedLine }

// What two warnings have to share for their lines to be compared. This is the weakest evidence, so
// it includes the wording. Otherwise one unused import would excuse another that took its place.
data Neighborhood { path: Text?, rule: Text, wording: List<u8>, surroundings: Surroundings }

pub fn find(baseline: [Slot], current: [Slot], sides: Sides, min_likeness: Percent) -> List<Found> {
  var found = List<Found>()
  current_groups = neighborhoods(current, sides)
  for neighborhood, befores in neighborhoods(baseline, sides) {
    afters = current_groups.get(neighborhood) else continue

    var vocabulary = Vocabulary()
    old_words = befores.map(at => vocabulary.words_of(baseline[at].entry.written))
    new_words = afters.map(at => vocabulary.words_of(current[at].entry.written))
    chosen = best_first.pair(befores.size, left => {
      var offers = List<Offer<Percent>>()
      for right, line_words in new_words {
        score = words.likeness(old_words[left], line_words)
        if score >= min_likeness { offers.push(Offer { right, score }) }
      }

      offers
    })

    for left, choice in chosen {
      offer = choice else continue
      (before, after) = (befores[left], afters[offer.right])
      (was, now) = (baseline[before].entry, current[after].entry)
      edited = edited_line(was, now, offer.score, neighborhood.surroundings)
      found.push(Found { before, after, edited })
    }
  }

  found
}

// A current warning, and a copied line that it shares with an old one.
data Neighbor { after: Size, surroundings: Surroundings }

// Inserting a copy of a landmark stops it from being one. So that this can't make a warning look
// new, two lines also share their surroundings if one is beside a line and the other beside a copy.
pub fn find_beside_copies(
  baseline: [Slot],
  current: [Slot],
  copies: Copies,
  min_likeness: Percent,
) -> List<Found> {
  var vocabulary = Vocabulary()
  old_words = baseline.map(slot => vocabulary.words_of(open_line(slot)))
  new_words = current.map(slot => vocabulary.words_of(open_line(slot)))
  groups = neighborhoods(current, :above)
  chosen = best_first.pair(baseline.size, before => {
    neighbors(baseline[before], current, groups, copies)
      .map(neighbor => Offer {
        right: neighbor.after,
        score: words.likeness(old_words[before], new_words[neighbor.after]),
      })
      .filter(offer => offer.score >= min_likeness)
  })

  var found = List<Found>()
  for before, choice in chosen {
    offer = choice else continue
    neighbor = neighbors(baseline[before], current, groups, copies)
        .first_where(other => other.after == offer.right)
      else panic("an offer has a neighbor")
    (was, now) = (baseline[before].entry, current[offer.right].entry)
    edited = edited_line(was, now, offer.score, neighbor.surroundings)
    found.push(Found { before, after: offer.right, edited })
  }

  found
}

// `groups` has the current warnings by the landmark above them.
fn neighbors(
  before: Slot,
  current: [Slot],
  groups: Map<Neighborhood, List<Size>>,
  copies: Copies,
) -> List<Neighbor> {
  var found = List<Neighbor>()
  if not is_open(before) { return found }
  place = before.entry.place else return found
  path = before.entry.path else return found
  beside = copies.get(path)?.get(place.above) else return found

  old_line = before.entry.warning.line
  for copied in outermost(beside, old_line) {
    afters =
      groups.get(neighborhood_of(before.entry, Surroundings { above: copied.above })) else continue
    for after in afters {
      line = current[after].entry.warning.line
      if copied.old_line < old_line and copied.line < line {
        found.push(Neighbor { after, surroundings: Surroundings { above: copied.line } })
      } else if copied.old_line > old_line and copied.line > line {
        found.push(Neighbor { after, surroundings: Surroundings { below: copied.line } })
      }
    }
  }

  found
}

// Between two landmarks, a line that's below any of some copies is below the first, and one that's
// above any is above the last. Leaving out the rest keeps a large copied block from being slow.
fn outermost(copies: [CopiedLine], old_line: Size) -> List<CopiedLine> {
  var first = Map<Size, CopiedLine>(), last = Map<Size, CopiedLine>()
  for copied in copies {
    if copied.old_line < old_line and not first.has(copied.above) { first[copied.above] = copied }
    if copied.old_line > old_line { last[copied.above] = copied }
  }

  first.values() + last.values()
}

fn edited_line(was: Entry, now: Entry, likeness: Percent, beside: Surroundings) -> EditedLine {
  EditedLine {
    was: was.written,
    now: now.written,
    likeness,
    line_above: beside.above,
    line_below: beside.below,
  }
}

fn is_open(slot: Slot) -> Bool {
  not slot.is_matched and slot.entry.place is some(place) and place.may_be_edited
}

// The other lines are never compared, so they needn't be split into words.
fn open_line(slot: Slot) -> Str {
  if is_open(slot) { slot.entry.written } else { "" }
}

fn neighborhoods(slots: [Slot], sides: Sides) -> Map<Neighborhood, List<Size>> {
  var groups = Map<Neighborhood, List<Size>>()
  for at, slot in slots {
    if is_open(slot) and slot.entry.place is some(place) {
      groups.get_or_insert(neighborhood_of(slot.entry, place.surroundings(sides)), []).push(at)
    }
  }

  groups
}

fn neighborhood_of(entry: Entry, surroundings: Surroundings) -> Neighborhood {
  Neighborhood {
    path: entry.path,
    rule: entry.warning.rule,
    wording: words.wording(entry.warning.message),
    surroundings,
  }
}
