import random

type LineId = Int where 0 <= it < 6

fn profile(ids: [LineId]) -> Profile { Profile("a", ids.map(id => "line {id}\n").join("")) }

test "the index misses no text that shares enough lines" (
  lost: List<LineId>,
  arrived: List<List<LineId>>,
  min_likeness: Percent,
) {
  text = profile(lost)
  needed = text.lines_needed(min_likeness)
  index = Index(arrived.map(ids => profile(ids)))
  rarest = index.holders_by_rarity(text).first_items(text.telling.size - needed + 1)
  for at, ids in arrived {
    shared = Set.of(ids).intersection(Set.of(lost)).size
    if shared > 0 and shared * 100 >= Set.of(lost).size * min_likeness {
      expect rarest.any(holders => holders.has(at))
    }
  }
}

// There are few lines and paths, so that many texts tie.
fn some_profiles(edit rng: random.Rng) -> List<Profile> {
  List.filled_by(rng.below(8), at => {
    lines =
      List.filled_by(rng.below(7), _ => ["a", "b", "c", "d", "e", "}", ""][rng.below(7)] + "\n")
    path = "{at}/{rng.below(2)}/{rng.below(2)}"
    warnings = List.filled_by(rng.below(3), _ => Warning { path, line: rng.below(3), rule: "r" })
    Profile(path, lines.join(""), warnings)
  })
}

test "the search chooses what comparing every pair of texts would" (
  seed: u32,
  min_likeness: Percent,
) {
  var rng = random.new(seed)
  (edited, arrived) = (some_profiles(edit rng), some_profiles(edit rng))
  var offers = List<(Fit, Int, Int)>()
  for left, text in edited {
    for right, now in arrived {
      fit = text.fit(now)
      has_enough = fit.shared_lines >= max(1, text.lines_needed(min_likeness))
      if has_enough or (text.lines.is_empty() and now.lines.is_empty()) {
        offers.push((fit, -left, -right))
      }
    }
  }

  var expected = Map<Text, Text>()
  for (_, left, right) in offers.sorted().reversed() {
    (old_path, path) = (edited[-left].path, arrived[-right].path)
    if not expected.has(old_path) and not expected.values().has(path) { expected[old_path] = path }
  }

  expect best_fits(edited, arrived, min_likeness) == expected
}
