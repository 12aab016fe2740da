// Pairs the items of two lists by how well they fit, using each item at most once. The result is as
// if the best offer between two free items were always taken next, with ties going to the earliest.
// But there can be an offer for every pair, so they aren't kept. Each left-hand item takes its best
// one, and chooses again if an item that fits better ousts it.

// Says how well one of the right-hand items fits. A higher score is better.
pub data Offer<Score> { right: Size, score: Score }

// A left-hand item, and the score of the offer that it took.
data Bid<Score> { left: Size, score: Score }

pub type Choices<Score> {
  // The offer that each left-hand item has for now, if any.
  pub readonly chosen: List<Offer<Score>?>,
  // Who has each right-hand item.
  holders: Map<Size, Bid<Score>>,
  // How many items have had their first turn.
  asked: Size,
  // The best choose again first, so that few are ousted twice.
  ousted: Heap<Bid<Score>>,
}
  claim every left, choice in @chosen {
    if choice is some(offer) { @holders.get(offer.right) is some(bid) and bid.left == left }
  }

pub fn Choices.new<Score: Ordered + Equal + Plain>(left_count: Size) -> Choices<Score> {
  Choices { chosen: List.filled(left_count, none), holders: Map(), asked: 0, ousted: Heap() }
}

// The left-hand item that has to choose now, or none once all is settled.
pub fn Choices.next_turn<Score: Ordered + Equal + Plain>(edit self) -> Size? {
  claim @chosen == old @chosen

  if @asked >= @chosen.size { return @ousted.pop(comes_first)?.left }
  @asked += 1
  @asked - 1
}

// Whether an item can have an offer, and would rather have it than the best that it has found.
pub fn Choices.improves_on<Score: Ordered + Equal + Plain>(
  self,
  left: Size,
  offer: Offer<Score>,
  best: Offer<Score>?,
) -> Bool {
  if best is some(leader) and not offer.beats(leader) { return false }
  holder = @holders.get(offer.right) else return true
  comes_first(Bid { left, score: offer.score }, holder)
}

pub fn Choices.choose<Score: Ordered + Equal + Plain>(edit self, left: Size, offer: Offer<Score>) {
  require @improves_on(left, offer, none)
  claim @chosen.size == (old @chosen).size
  claim every at, choice in @chosen {
    if at == left { choice == offer } else { choice is none or choice == (old @chosen)[at] }
  }

  if @holders.put(offer.right, Bid { left, score: offer.score }) is some(holder) {
    @chosen[holder.left] = none
    @ousted.push(holder, comes_first)
  }

  @chosen[left] = offer
}

fn comes_first<Score: Ordered + Equal + Plain>(a: Bid<Score>, b: Bid<Score>) -> Bool {
  a.score > b.score or (a.score == b.score and a.left < b.left)
}

fn Offer.beats<Score: Ordered + Equal + Plain>(self, other: Offer<Score>) -> Bool {
  @score > other.score or (@score == other.score and @right < other.right)
}
