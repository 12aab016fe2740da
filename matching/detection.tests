import random
import ./snapshot { Warning }
import ./words

type LineId = Int where 0 <= it < 6

fn profile_of(ids: [LineId]) -> Profile { Profile("a", ids.map(id => "line {id}\n").join("")) }

test "the index misses no text that shares enough lines" (
  lost: List<LineId>,
  arrived: List<List<LineId>>,
  min_likeness: Percent,
) {
  text = profile_of(lost)
  needed = text.lines_needed(min_likeness)
  index = Index(arrived.map(ids => profile_of(ids)))
  rarest = index.holders_by_rarity(text).first_items(text.telling.size - needed + 1)
  for at, ids in arrived {
    shared = Set.of(ids).intersection(Set.of(lost)).size
    if shared > 0 and shared * 100 >= Set.of(lost).size * min_likeness {
      expect rarest.any(holders => holders.has(at))
    }
  }
}

// There are few lines and paths, so that many texts tie.
fn some_profiles(edit rng: random.Rng) -> List<Profile> {
  List.filled_by(rng.below(8), at => {
    lines =
      List.filled_by(rng.below(7), _ => ["a", "b", "c", "d", "e", "}", ""][rng.below(7)] + "\n")
    path = "{at}/{rng.below(2)}/{rng.below(2)}"
    warnings = List.filled_by(rng.below(3), _ => Warning { path, line: rng.below(3), rule: "r" })
    Profile(path, lines.join(""), warnings)
  })
}

test "the search chooses what comparing every pair of texts would" (
  seed: u32,
  min_likeness: Percent,
) {
  var rng = random.new(seed)
  (edited, arrived) = (some_profiles(edit rng), some_profiles(edit rng))
  var offers = List<(Fit, Int, Int)>()
  for left, text in edited {
    for right, now in arrived {
      fit = fit_of(text, now)
      has_enough = fit.shared_lines >= max(1, text.lines_needed(min_likeness))
      is_allowed = text.has_words or not now.has_words or text.path == now.path
      if is_allowed and (has_enough or (text.lines.is_empty() and now.lines.is_empty())) {
        offers.push((fit, -left, -right))
      }
    }
  }

  // A rename is ruled out if it takes the path of a text that went nowhere, and has no more lines
  // there. That can leave another text with nowhere to go.
  var expected = best_pairs(offers, edited, arrived)
  loop {
    allowed = offers.filter(((_, left, right)) => {
      (text, now) = (edited[-left], arrived[-right])
      owner = edited.first_where(other => other.path == now.path) else return true
      expected.has(owner.path) or worded_in(text, now) > worded_in(owner, now)
    })

    if allowed.size == offers.size { break }
    offers = allowed
    expected = best_pairs(offers, edited, arrived)
  }

  expect best_renames(edited, arrived, min_likeness) == expected.filter((from, to) => from != to)
}

fn best_pairs(offers: [(Fit, Int, Int)], edited: [Profile], arrived: [Profile]) -> Map<Text, Text> {
  var pairs = Map<Text, Text>()
  for (_, left, right) in offers.sorted().reversed() {
    (old_path, path) = (edited[-left].path, arrived[-right].path)
    if not pairs.has(old_path) and not pairs.values().has(path) { pairs[old_path] = path }
  }

  pairs
}

fn worded_in(text: Profile, now: Profile) -> Size {
  text.lines.count(line => words.has_word(line) and now.lines.has(line))
}
