// Finds renamed texts by their lines.
import ./best_first { Choices, Offer }
import ./identity { is_one_to_one, resembles }
import ./options { Options, Percent }
import ./profile { Index, Profile, by_path }
import ./snapshot { Snapshot }
import ./staying { Candidates, is_firmly_held }

// How well a current text fits an old one. The later fields only break ties.
data Fit {
  // The shared lines that have a word. Brackets and blank lines are found anywhere, so a text that
  // has nothing else chooses last.
  shared_worded_lines: Size,
  // Whether the old text has nowhere to go but its own path. It then wins every tie, so it only
  // loses that path to a text that has more worded lines there.
  is_last_resort: Bool = false,
  // The shared telling lines. They're the worded ones, unless the old text has none.
  shared_lines: Size,
  shared_warnings: Int,
  shared_path_parts: Size,
  minus_differing_lines: Int,
}

Fit is Ordered

// Finds the renames that aren't stated. The paths that stated ones lead to are `claimed`.
pub fn detect(
  baseline: Snapshot,
  current: Snapshot,
  options: Options,
  claimed: Set<Text>,
) -> Map<Text, Text> {
  claim is_one_to_one(result)
  claim every old_path, path in result {
    path != old_path
      and not options.renames.has(old_path)
      and not claimed.has(path)
      and resembles(old_path, path, baseline, current, options)
  }

  claim every old_path, path in result {
    (claimed.has(old_path) or not is_firmly_held(old_path, baseline, current, options))
      and not is_firmly_held(path, baseline, current, options)
  }

  candidates = staying.candidates(baseline, current, options, claimed)
  proof fits_only_what_it_resembles(candidates, baseline, current, options)
  best_renames(candidates.edited, candidates.arrived, options.min_text_likeness)
}

// Each old text chooses the current one that fits it best, which may be the one at its own path.
fn best_renames(edited: [Profile], arrived: [Profile], min_likeness: Percent) -> Map<Text, Text> {
  claim if arrived.all_distinct(text => text.path) { is_one_to_one(result) }
  claim every old_path, path in result {
    path != old_path and any text in edited {
      any now in arrived {
        text.path == old_path and now.path == path and text.may_go_to(now, min_likeness)
      }
    }
  }

  index = Index(arrived)
  at_path = by_path(arrived)
  var choices = Choices<Fit>.new(edited.size)
  while choices.next_turn() is some(left) {
    invariant choices.chosen.size == edited.size
    invariant every at, choice in choices.chosen {
      if choice is some(offer) {
        offer.right < arrived.size and edited[at].may_go_to(arrived[offer.right], min_likeness)
      }
    }

    text = edited[left]
    if best_offer(text, left, choices, arrived, index, min_likeness) is some(offer) {
      choices.choose(left, offer)
    } else if at_path.get(text.path) is some(right) {
      score = Fit { ..fit_of(text, arrived[right]), is_last_resort: true }
      in_place = Offer { right, score }
      if choices.improves_on(left, in_place, none) { choices.choose(left, in_place) }
    }
  }

  chosen = choices.chosen
  var detected = Map<Text, Text>()
  for at, choice in chosen {
    invariant every from, to in detected {
      from != to and any done in 0..at {
        chosen[done] is some(offer)
          and offer.right < arrived.size
          and edited[done].path == from
          and arrived[offer.right].path == to
      }
    }

    offer = choice else continue
    (old_path, path) = (edited[at].path, arrived[offer.right].path)
    if path != old_path { detected[old_path] = path }
  }

  detected
}

// The best current text that has enough of an old one's lines, and that the item `left` can still
// choose. If texts share a header, any of them may have enough, so few are compared line by line.
fn best_offer(
  text: Profile,
  left: Size,
  choices: Choices<Fit>,
  arrived: [Profile],
  index: Index,
  min_likeness: Percent,
) -> Offer<Fit>? {
  claim if result is some(offer) {
    offer.right < arrived.size and text.may_go_to(arrived[offer.right], min_likeness)
  }

  needed = text.lines_needed(min_likeness)
  var best: Offer<Fit>? = none, seen = Set<Size>()
  for lacking, holders in index.holders_by_rarity(text) {
    // A text that hasn't been seen yet lacks all the rarer lines.
    if text.telling.size - lacking < (best?.score.shared_lines else needed) { break }
    for right in holders {
      if not text.is_comparable(arrived[right]) or not seen.add(right) { continue }
      at_best = Offer { right, score: fit_at_best(text, arrived[right], lacking) }
      if not choices.improves_on(left, at_best, best) { continue }

      offer = Offer { right, score: fit_of(text, arrived[right]) }
      if offer.score.shared_lines >= needed and choices.improves_on(left, offer, best) {
        best = offer
      }
    }
  }

  best
}

fn fit_of(text: Profile, other: Profile) -> Fit {
  claim result.shared_lines == text.telling_contents().count(line => other.lines.has(line))

  fit_sharing(text, other, text.shared_with(other), text.lines.count(line => other.lines.has(line)))
}

// No text that lacks this many of the telling lines fits better.
fn fit_at_best(text: Profile, other: Profile, lacking: Size) -> Fit {
  fit_sharing(
    text,
    other,
    text.telling.size - lacking,
    min(text.lines.size - lacking, other.lines.size),
  )
}

// The fit of a text that shares this many telling lines, and this many lines in all.
fn fit_sharing(text: Profile, other: Profile, shared_lines: Size, common: Int) -> Fit {
  Fit {
    shared_worded_lines: if text.has_words { shared_lines } else { 0 },
    shared_lines,
    shared_warnings: text.shared_warnings(other),
    shared_path_parts: text.shared_path_parts(other),
    minus_differing_lines: 2 * common - text.lines.size - other.lines.size,
  }
}

// The rest is for the proofs.

proof fn fits_only_what_it_resembles(
  candidates: Candidates,
  baseline: Snapshot,
  current: Snapshot,
  options: Options,
) {
  require candidates.are_from(baseline, current)
  claim every text in candidates.edited {
    every now in candidates.arrived {
      if now.path != text.path and text.may_go_to(now, options.min_text_likeness) {
        resembles(text.path, now.path, baseline, current, options)
      }
    }
  } by {
    profile.fits_means_enough(text, now, baseline, current, options.min_text_likeness)
  }
}
