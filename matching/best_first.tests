import random

// Each row has one left-hand item's scores, with 0 where there's no offer.
fn choices(rows: [List<u8>]) -> List<Int> {
  var pairs = Choices<u8>.new(rows.size)
  while pairs.next_turn() is some(left) {
    var best: Offer<u8>? = none
    for right, score in reverse rows[left] {
      offer = Offer { right, score }
      if score > 0 and pairs.improves_on(left, offer, best) { best = offer }
    }

    if best is some(offer) { pairs.choose(left, offer) }
  }

  pairs.chosen.map(offer => offer?.right else -1)
}

test "the better fit wins, wherever it is in the list" {
  expect choices([[5], [9]]) == [-1, 0]
  expect choices([[5, 4], [9, 1]]) == [1, 0]
}

test "ties are paired in order" { expect choices([[7, 7], [7, 7], [7, 7]]) == [0, 1, -1] }

test "a second choice doesn't displace another item's first" {
  expect choices([[9, 0], [8, 2], [0, 7]]) == [0, -1, 1]
}

test "unless it's the better fit" {
  expect choices([[9, 0], [8, 7], [0, 2]]) == [0, 1, -1]
  expect choices([[9, 0, 0], [8, 6, 2], [0, 7, 0], [0, 0, 3]]) == [0, -1, 1, 2]
}

test "nothing is used twice, and no free offer is left" (rows: List<List<u8>>) {
  chosen = choices(rows)
  for left, right in chosen {
    if right >= 0 {
      expect rows[left][right] > 0 and chosen.count(other => other == right) == 1
    } else {
      for other, score in rows[left] { expect score == 0 or chosen.has(other) }
    }
  }
}

// Goes through every offer from the best down, and takes it if both of its items are still free.
fn slow_choices(rows: [List<u8>]) -> List<Int> {
  var offers = List<(Int, Int, Int)>()
  for left, row in rows {
    for right, score in row {
      if score > 0 { offers.push((-Int(score), left, right)) }
    }
  }

  var chosen = List.filled(rows.size, -1)
  for (_, left, right) in offers.sorted() {
    if chosen[left] == -1 and not chosen.has(right) { chosen[left] = right }
  }

  chosen
}

test "the best offer that's left is always the next one taken" (seed: u32) {
  var rng = random.new(seed)

  // Some items on each side fit everything well, so that many want the same ones.
  lefts = List.filled_by(rng.below(20), _ => rng.below(20))
  rights = List.filled_by(rng.below(20), _ => rng.below(20))
  noise = 1 + rng.below(20)
  rows = lefts.map(left => rights.map(right => u8(max(0, left + right - rng.below(noise)))))
  expect choices(rows) == slow_choices(rows)
}
