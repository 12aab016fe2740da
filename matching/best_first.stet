// Pairs the items of two lists by how well they fit, using each item at most once.

// Says how well one of the right-hand items fits. A higher score is better.
pub data Offer<Score> { right: Size, score: Score }

// Returns the offer that each left-hand item took, if any. The items with the best offers choose
// first, and ties go to the earliest on both sides. Offers are asked for again instead of being
// kept, since there can be one for every pair.
pub fn pair<Score: Ordered + Equal + Plain>(
  left_count: Size,
  offers_for: fn(Size) -> List<Offer<Score>>,
) -> List<Offer<Score>?> {
  var taken = Set<Size>(), turns = List<(Size, Score)>()
  for left in 0..left_count {
    if best_free(offers_for(left), taken) is some(best) { turns.push((left, best.score)) }
  }

  turns.sort_with((a, b) => a.1 > b.1)

  // Nobody settles for less until all have had a chance at their best.
  var chosen = List<Offer<Score>?>.filled(left_count, none)
  for settles in [false, true] {
    for (left, best_score) in turns {
      if chosen[left] is not none { continue }
      offer = best_free(offers_for(left), taken) else continue
      if settles or offer.score == best_score {
        taken.add(offer.right)
        chosen[left] = offer
      }
    }
  }

  chosen
}

fn best_free<Score: Ordered + Equal + Plain>(
  offers: [Offer<Score>],
  taken: Set<Size>,
) -> Offer<Score>? {
  var best: Offer<Score>? = none
  for offer in offers {
    if best is some(leader) and not offer.beats(leader) { continue }
    if not taken.has(offer.right) { best = offer }
  }

  best
}

fn Offer.beats<Score: Ordered + Equal + Plain>(self, other: Offer<Score>) -> Bool {
  @score > other.score or (@score == other.score and @right < other.right)
}
