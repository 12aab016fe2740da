// Pairs the items of two lists by how well they fit, using each item at most once.

// Says how well one of the right-hand items fits. A higher score is better.
pub data Offer<Score> { right: Size, score: Score }

// A left-hand item's place in the queue, by the best offer that was free when it last looked.
data Turn<Score> { left: Size, score: Score, waits: Int }

// An item whose best offer was taken waits again, behind those that now have better ones. After
// this many waits it takes what's left, or many items that are alike could take cubic time.
const max_waits = 2

// Returns the offer that each left-hand item took, if any. The items with the best offers choose
// first, and ties go to the earliest on both sides. Offers are asked for again instead of being
// kept, since there can be one for every pair.
pub fn pair<Score: Ordered + Equal + Plain>(
  left_count: Size,
  offers_for: pure fn(Size) -> List<Offer<Score>>,
) -> List<Offer<Score>?> {
  claim result.size == left_count
  claim every left, choice in result {
    if choice is some(offer) {
      if offers_for(left) returns offers { offers.has(offer) }
    }
  }

  claim every a, first in result {
    every b, second in result {
      if first is some(x) and second is some(y) and x.right == y.right { a == b }
    }
  }

  var taken = Set<Size>(), turns = Heap<Turn<Score>>()
  for left in 0..left_count {
    if best_free(offers_for(left), taken) is some(best) {
      turns.push(Turn { left, score: best.score, waits: 0 }, comes_first)
    }
  }

  var chosen = List<Offer<Score>?>.filled(left_count, none)
  while turns.pop(comes_first) is some(turn) {
    invariant chosen.size == left_count
    invariant every left, choice in chosen {
      if choice is some(offer) {
        if offers_for(left) returns offers { offers.has(offer) }
      }
    }

    invariant every choice in chosen {
      if choice is some(offer) { taken.has(offer.right) }
    }

    invariant every a, first in chosen {
      every b, second in chosen {
        if first is some(x) and second is some(y) and x.right == y.right { a == b }
      }
    }

    offer = best_free(offers_for(turn.left), taken) else continue
    if offer.score == turn.score or turn.waits == max_waits {
      taken.add(offer.right)
      chosen[turn.left] = offer
    } else {
      turns.push(Turn { ..turn, score: offer.score, waits: turn.waits + 1 }, comes_first)
    }
  }

  chosen
}

fn comes_first<Score: Ordered + Equal + Plain>(a: Turn<Score>, b: Turn<Score>) -> Bool {
  a.score > b.score or (a.score == b.score and a.left < b.left)
}

fn best_free<Score: Ordered + Equal + Plain>(
  offers: [Offer<Score>],
  taken: Set<Size>,
) -> Offer<Score>? {
  claim if result is some(offer) { offers.has(offer) and not taken.has(offer.right) }

  var best: Offer<Score>? = none
  for offer in offers {
    if best is some(leader) and not offer.beats(leader) { continue }
    if not taken.has(offer.right) { best = offer }
  }

  best
}

fn Offer.beats<Score: Ordered + Equal + Plain>(self, other: Offer<Score>) -> Bool {
  @score > other.score or (@score == other.score and @right < other.right)
}
