// Finds renamed texts by their lines.
import ./best_first { Choices, Offer }
import ./identity { has_a_word, has_enough_lines, has_every_line, is_one_to_one, keeps_a_warning }
import ./options { Percent }
import ./profile { Index, Profile, by_path, fits_means_enough, kept_warning_is_shared, profiles }
import ./snapshot { Snapshot }

// How well a current text fits an old one. The later fields only break ties.
data Fit {
  // Brackets and blank lines are found anywhere, so a text that has nothing else chooses last.
  has_words: Bool,
  shared_lines: Size,
  shared_warnings: Int,
  shared_path_parts: Size,
  minus_differing_lines: Int,
}

Fit is Ordered

// Finds where the old texts that changed went. One that stayed under its path may be left out.
pub fn detect(
  old_paths: [Text],
  paths: [Text],
  baseline: Snapshot,
  current: Snapshot,
  min_likeness: Percent,
) -> Map<Text, Text> {
  proved require paths.all_distinct(path => path)
  claim is_one_to_one(result)
  claim every old_path, path in result {
    old_paths.has(old_path)
      and paths.has(path)
      and baseline.texts.has(old_path)
      and current.texts.has(path)
      and (path == old_path
        or (has_enough_lines(current.texts[path], baseline.texts[old_path], min_likeness)
          and (has_a_word(baseline.texts[old_path]) or not has_a_word(current.texts[path]))))
  }

  claim every kept in old_paths {
    if paths.has(kept)
        and baseline.texts.get(kept) is some(text)
        and current.texts.get(kept) is some(now)
        and (has_every_line(now, text)
          or (has_enough_lines(now, text, min_likeness)
            and keeps_a_warning(kept, baseline, current))) {
      every old_path, path in result { old_path != kept and path != kept }
    }
  }

  var edited = profiles(old_paths, baseline), arrived = profiles(paths, current)
  prove every text in edited {
    every now in arrived {
      baseline.texts.has(text.path)
        and current.texts.has(now.path)
        and text.fits(now, min_likeness)
          == has_enough_lines(current.texts[now.path], baseline.texts[text.path], min_likeness)
        and now.lines.has_all(text.lines)
          == has_every_line(current.texts[now.path], baseline.texts[text.path])
    }
  } by {
    fits_means_enough(text, now, baseline, current, min_likeness)
  }

  prove every text in edited {
    every now in arrived {
      if now.path == text.path and keeps_a_warning(text.path, baseline, current) {
        text.has_line_warning_in(now)
      }
    }
  } by {
    kept_warning_is_shared(text, now, baseline, current)
  }

  intact = intact_paths(edited, arrived)
  edited.retain(text => not intact.has(text.path))
  arrived.retain(text => not intact.has(text.path))

  var settled = settled_paths(edited, arrived, min_likeness)
  anchored = anchored_paths(edited, arrived, min_likeness)
  prove every text in edited {
    if paths.has(text.path)
        and has_enough_lines(current.texts[text.path], baseline.texts[text.path], min_likeness)
        and keeps_a_warning(text.path, baseline, current) {
      anchored.has(text.path)
    }
  }

  settled.add_all(anchored)
  edited.retain(text => not settled.has(text.path))
  arrived.retain(text => not settled.has(text.path))
  best_fits(edited, arrived, min_likeness)
}

fn best_fits(edited: [Profile], arrived: [Profile], min_likeness: Percent) -> Map<Text, Text> {
  claim if arrived.all_distinct(text => text.path) { is_one_to_one(result) }
  claim every old_path, path in result {
    any text in edited {
      any now in arrived {
        text.path == old_path and now.path == path and text.may_go_to(now, min_likeness)
      }
    }
  }

  index = Index(arrived)
  at_path = by_path(arrived)
  var choices = Choices<Fit>.new(edited.size)
  while choices.next_turn() is some(left) {
    invariant choices.chosen.size == edited.size
    invariant every at, choice in choices.chosen {
      if choice is some(offer) {
        offer.right < arrived.size and edited[at].may_go_to(arrived[offer.right], min_likeness)
      }
    }

    text = edited[left]
    if best_offer(text, left, choices, arrived, index, min_likeness) is some(offer) {
      choices.choose(left, offer)
    } else if at_path.get(text.path) is some(right) {
      staying = Offer { right, score: fit_in_place(text, arrived[right]) }
      if choices.improves_on(left, staying, none) { choices.choose(left, staying) }
    }
  }

  chosen = choices.chosen
  var detected = Map<Text, Text>()
  for at, choice in chosen {
    invariant every old_path, path in detected {
      any done in 0..at {
        chosen[done] is some(offer)
          and offer.right < arrived.size
          and edited[done].path == old_path
          and arrived[offer.right].path == path
      }
    }

    if choice is some(offer) { detected[edited[at].path] = arrived[offer.right].path }
  }

  detected
}

// The paths that still have every line of their old text, as they do when lines were only inserted.
fn intact_paths(edited: [Profile], arrived: [Profile]) -> Set<Text> {
  claim every text in edited {
    if (any now in arrived { now.path == text.path })
        and every now in arrived { now.path != text.path or now.lines.has_all(text.lines) } {
      result.has(text.path)
    }
  }

  at_path = by_path(arrived)
  var intact = Set<Text>()
  for text in edited {
    if at_path.get(text.path) is some(at) and arrived[at].lines.has_all(text.lines) {
      intact.add(text.path)
    }
  }

  intact
}

// The paths that still have enough of their old text's lines, and one of its warnings. Such a text
// is taken for itself, whatever the others hold.
fn anchored_paths(edited: [Profile], arrived: [Profile], min_likeness: Percent) -> Set<Text> {
  claim every text in edited {
    if (any now in arrived { now.path == text.path }) and every now in arrived {
      now.path != text.path or (text.fits(now, min_likeness) and text.has_line_warning_in(now))
    } {
      result.has(text.path)
    }
  }

  at_path = by_path(arrived)
  var anchored = Set<Text>()
  for text in edited {
    if at_path.get(text.path) is some(at) and text.is_anchored_in(arrived[at], min_likeness) {
      anchored.add(text.path)
    }
  }

  anchored
}

// A text stays under its path while enough of its lines do. But texts that are much alike can take
// each other's paths. So if all of a text's lines and some of its warnings are under another path,
// neither path is settled by its lines alone.
fn settled_paths(edited: [Profile], arrived: [Profile], min_likeness: Percent) -> Set<Text> {
  at_path = by_path(arrived)
  var staying = Map<Text, Fit>()
  for text in edited {
    at = at_path.get(text.path) else continue
    fit = fit_of(text, arrived[at])
    if fit.shared_lines >= text.lines_needed(min_likeness) { staying[text.path] = fit }
  }

  var settled = Set.of(staying.keys())
  if settled.is_empty() { return settled }

  index = Index(arrived)
  for text in edited {
    if settled.is_empty() or text.warnings.is_empty() { continue }
    kept_warnings = staying.get(text.path)?.shared_warnings else 0
    for at in index.holders_by_rarity(text)[0] {
      other = arrived[at]
      is_at_stake = settled.has(text.path) or settled.has(other.path)
      if other.path == text.path or not is_at_stake or not text.is_comparable(other) { continue }

      // A text that was copied and then edited isn't taken for its copy, if it kept its warnings.
      to_beat = if staying.has(other.path) { 0 } else { kept_warnings }
      if text.shared_warnings(other) > to_beat and text.shared_with(other) == text.telling.size {
        settled.swap_remove(text.path)
        settled.swap_remove(other.path)
      }
    }
  }

  settled
}

// The best current text that has enough of an old one's lines, and that the item `left` can still
// choose. If texts share a header, any of them may have enough, so few are compared line by line.
fn best_offer(
  text: Profile,
  left: Size,
  choices: Choices<Fit>,
  arrived: [Profile],
  index: Index,
  min_likeness: Percent,
) -> Offer<Fit>? {
  claim if result is some(offer) {
    offer.right < arrived.size and text.may_go_to(arrived[offer.right], min_likeness)
  }

  needed = text.lines_needed(min_likeness)
  var best: Offer<Fit>? = none, seen = Set<Size>()
  for lacking, holders in index.holders_by_rarity(text) {
    // A text that hasn't been seen yet lacks all the rarer lines.
    if text.telling.size - lacking < (best?.score.shared_lines else needed) { break }
    for right in holders {
      if not text.is_comparable(arrived[right]) or not seen.add(right) { continue }
      at_best = Offer { right, score: fit_at_best(text, arrived[right], lacking) }
      if not choices.improves_on(left, at_best, best) { continue }

      offer = Offer { right, score: fit_of(text, arrived[right]) }
      if offer.score.shared_lines >= needed and choices.improves_on(left, offer, best) {
        best = offer
      }
    }
  }

  best
}

fn fit_of(text: Profile, other: Profile) -> Fit {
  claim result.shared_lines == text.telling_contents().count(line => other.lines.has(line))

  fit_sharing(text, other, text.shared_with(other), text.lines.count(line => other.lines.has(line)))
}

// A text that has nowhere else to go keeps its path, however few of its lines are left, unless
// another has more lines with a word there. So it wins every tie.
fn fit_in_place(text: Profile, now: Profile) -> Fit {
  Fit {
    has_words: true,
    shared_lines: if text.has_words { text.shared_with(now) } else { 0 },
    shared_warnings: Int.max_value(),
    shared_path_parts: 0,
    minus_differing_lines: 0,
  }
}

// No text that lacks this many of the telling lines fits better.
fn fit_at_best(text: Profile, other: Profile, lacking: Size) -> Fit {
  fit_sharing(
    text,
    other,
    text.telling.size - lacking,
    min(text.lines.size - lacking, other.lines.size),
  )
}

// The fit of a text that shares this many telling lines, and this many lines in all.
fn fit_sharing(text: Profile, other: Profile, shared_lines: Size, common: Int) -> Fit {
  Fit {
    has_words: text.has_words,
    shared_lines,
    shared_warnings: text.shared_warnings(other),
    shared_path_parts: text.shared_path_parts(other),
    minus_differing_lines: 2 * common - text.lines.size - other.lines.size,
  }
}
