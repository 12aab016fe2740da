// Finds the unmatched warnings whose lines were edited, by their surroundings.
import ./alignment { Sides, Surroundings }
import ./best_first { Offer }
import ./evidence { EditedLine }
import ./options { Percent }
import ./pairing { Slot }
import ./words { Vocabulary }

// The indexes of an old warning and a current one, which no other Found has.
pub data Found { before: Size, after: Size, edited: EditedLine }

// What two warnings have to share for their lines to be compared. This is the weakest evidence, so
// it includes the wording. Otherwise one unused import would excuse another that took its place.
data Neighborhood { path: Text?, rule: Text, wording: List<u8>, surroundings: Surroundings }

pub fn find(baseline: [Slot], current: [Slot], sides: Sides, min_likeness: Percent) -> List<Found> {
  var found = List<Found>()
  current_groups = neighborhoods(current, sides)
  for neighborhood, befores in neighborhoods(baseline, sides) {
    afters = current_groups.get(neighborhood) else continue

    var vocabulary = Vocabulary()
    old_words = befores.map(at => vocabulary.words_of(baseline[at].entry.written))
    new_words = afters.map(at => vocabulary.words_of(current[at].entry.written))
    chosen = best_first.pair(befores.size, left => {
      var offers = List<Offer<Percent>>()
      for right, line_words in new_words {
        score = words.likeness(old_words[left], line_words)
        if score >= min_likeness { offers.push(Offer { right, score }) }
      }

      offers
    })

    for left, choice in chosen {
      offer = choice else continue
      (before, after) = (befores[left], afters[offer.right])
      edited = EditedLine {
        was: baseline[before].entry.written,
        now: current[after].entry.written,
        likeness: offer.score,
        line_above: neighborhood.surroundings.above,
        line_below: neighborhood.surroundings.below,
      }

      found.push(Found { before, after, edited })
    }
  }

  found
}

fn neighborhoods(slots: [Slot], sides: Sides) -> Map<Neighborhood, List<Size>> {
  var groups = Map<Neighborhood, List<Size>>()
  for at, slot in slots {
    place = slot.entry.place else continue
    if slot.is_matched or not place.may_be_edited { continue }

    neighborhood = Neighborhood {
      path: slot.entry.path,
      rule: slot.entry.warning.rule,
      wording: words.wording(slot.entry.warning.message),
      surroundings: place.surroundings(sides),
    }

    groups.get_or_insert(neighborhood, []).push(at)
  }

  groups
}
