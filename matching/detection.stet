// Finds renamed texts by their lines.
import ./best_first { Choices, Offer }
import ./identity {
  distinct_lines, has_a_word, has_enough_lines, has_every_line, is_one_to_one, keeps_a_warning,
  telling_lines,
}
import ./lines { Lines, content_at }
import ./options { Percent }
import ./snapshot { Snapshot, Warning }
import ./words

// A text's distinct lines, and those that it's recognized by. Any two texts share their brackets
// and blank lines, so those are only telling in a text that has nothing else.
data Profile {
  path: Text,
  // These are in reverse, since the end is what stays the same when a folder is moved.
  path_parts: List<Text>,
  lines: Set<List<u8>>,
  has_words: Bool,
  // These are positions in `lines`.
  telling: List<Size>,
  // How many warnings it has from each rule, on lines with each content.
  warnings: Map<(Text, List<u8>), Int>,
}

// How well a current text fits an old one. The later fields only break ties.
data Fit {
  // Brackets and blank lines are found anywhere, so a text that has nothing else chooses last.
  has_words: Bool,
  shared_lines: Size,
  shared_warnings: Int,
  shared_path_parts: Size,
  minus_differing_lines: Int,
}

Fit is Ordered

// Finds where the old texts that changed went. One that stayed under its path may be left out.
pub fn detect(
  old_paths: [Text],
  paths: [Text],
  baseline: Snapshot,
  current: Snapshot,
  min_likeness: Percent,
) -> Map<Text, Text> {
  proved require paths.all_distinct(path => path)
  claim is_one_to_one(result)
  claim every old_path, path in result {
    old_paths.has(old_path)
      and paths.has(path)
      and baseline.texts.has(old_path)
      and current.texts.has(path)
      and (path == old_path
        or (has_enough_lines(current.texts[path], baseline.texts[old_path], min_likeness)
          and (has_a_word(baseline.texts[old_path]) or not has_a_word(current.texts[path]))))
  }

  claim every kept in old_paths {
    if paths.has(kept)
        and baseline.texts.get(kept) is some(text)
        and current.texts.get(kept) is some(now)
        and (has_every_line(now, text)
          or (has_enough_lines(now, text, min_likeness)
            and keeps_a_warning(kept, baseline, current))) {
      every old_path, path in result { old_path != kept and path != kept }
    }
  }

  var edited = profiles(old_paths, baseline), arrived = profiles(paths, current)
  prove every text in edited {
    every now in arrived {
      baseline.texts.has(text.path)
        and current.texts.has(now.path)
        and text.fits(now, min_likeness)
          == has_enough_lines(current.texts[now.path], baseline.texts[text.path], min_likeness)
        and now.lines.has_all(text.lines)
          == has_every_line(current.texts[now.path], baseline.texts[text.path])
    }
  } by {
    fits_means_enough(text, now, baseline, current, min_likeness)
  }

  prove every text in edited {
    every now in arrived {
      if now.path == text.path and keeps_a_warning(text.path, baseline, current) {
        text.has_line_warning_in(now)
      }
    }
  } by {
    kept_warning_is_shared(text, now, baseline, current)
  }

  intact = intact_paths(edited, arrived)
  edited.retain(text => not intact.has(text.path))
  arrived.retain(text => not intact.has(text.path))

  var settled = settled_paths(edited, arrived, min_likeness)
  anchored = anchored_paths(edited, arrived, min_likeness)
  prove every text in edited {
    if paths.has(text.path)
        and has_enough_lines(current.texts[text.path], baseline.texts[text.path], min_likeness)
        and keeps_a_warning(text.path, baseline, current) {
      anchored.has(text.path)
    }
  }

  settled.add_all(anchored)
  edited.retain(text => not settled.has(text.path))
  arrived.retain(text => not settled.has(text.path))
  best_fits(edited, arrived, min_likeness)
}

fn best_fits(edited: [Profile], arrived: [Profile], min_likeness: Percent) -> Map<Text, Text> {
  claim if arrived.all_distinct(text => text.path) { is_one_to_one(result) }
  claim every old_path, path in result {
    any text in edited {
      any now in arrived {
        text.path == old_path and now.path == path and text.may_go_to(now, min_likeness)
      }
    }
  }

  index = Index(arrived)
  at_path = by_path(arrived)
  var choices = Choices<Fit>.new(edited.size)
  while choices.next_turn() is some(left) {
    invariant choices.chosen.size == edited.size
    invariant every at, choice in choices.chosen {
      if choice is some(offer) {
        offer.right < arrived.size and edited[at].may_go_to(arrived[offer.right], min_likeness)
      }
    }

    text = edited[left]
    if text.best_offer(left, choices, arrived, index, min_likeness) is some(offer) {
      choices.choose(left, offer)
    } else if at_path.get(text.path) is some(right) {
      staying = Offer { right, score: text.fit_in_place(arrived[right]) }
      if choices.improves_on(left, staying, none) { choices.choose(left, staying) }
    }
  }

  chosen = choices.chosen
  var detected = Map<Text, Text>()
  for at, choice in chosen {
    invariant every old_path, path in detected {
      any done in 0..at {
        chosen[done] is some(offer)
          and offer.right < arrived.size
          and edited[done].path == old_path
          and arrived[offer.right].path == path
      }
    }

    if choice is some(offer) { detected[edited[at].path] = arrived[offer.right].path }
  }

  detected
}

// The paths that still have every line of their old text, as they do when lines were only inserted.
fn intact_paths(edited: [Profile], arrived: [Profile]) -> Set<Text> {
  claim every text in edited {
    if (any now in arrived { now.path == text.path })
        and every now in arrived { now.path != text.path or now.lines.has_all(text.lines) } {
      result.has(text.path)
    }
  }

  at_path = by_path(arrived)
  var intact = Set<Text>()
  for text in edited {
    if at_path.get(text.path) is some(at) and arrived[at].lines.has_all(text.lines) {
      intact.add(text.path)
    }
  }

  intact
}

// The paths that still have enough of their old text's lines, and one of its warnings. Such a text
// is taken for itself, whatever the others hold.
fn anchored_paths(edited: [Profile], arrived: [Profile], min_likeness: Percent) -> Set<Text> {
  claim every text in edited {
    if (any now in arrived { now.path == text.path }) and every now in arrived {
      now.path != text.path or (text.fits(now, min_likeness) and text.has_line_warning_in(now))
    } {
      result.has(text.path)
    }
  }

  at_path = by_path(arrived)
  var anchored = Set<Text>()
  for text in edited {
    if at_path.get(text.path) is some(at) and text.is_anchored_in(arrived[at], min_likeness) {
      anchored.add(text.path)
    }
  }

  anchored
}

fn by_path(texts: [Profile]) -> Map<Text, Size> {
  claim every path, at in result { at < texts.size and texts[at].path == path }
  claim every text in texts { result.has(text.path) }

  var found = Map<Text, Size>()
  for at, text in texts { found[text.path] = at }
  found
}

// A text stays under its path while enough of its lines do. But texts that are much alike can take
// each other's paths. So if all of a text's lines and some of its warnings are under another path,
// neither path is settled by its lines alone.
fn settled_paths(edited: [Profile], arrived: [Profile], min_likeness: Percent) -> Set<Text> {
  at_path = by_path(arrived)
  var staying = Map<Text, Fit>()
  for text in edited {
    at = at_path.get(text.path) else continue
    fit = text.fit(arrived[at])
    if fit.shared_lines >= text.lines_needed(min_likeness) { staying[text.path] = fit }
  }

  var settled = Set.of(staying.keys())
  if settled.is_empty() { return settled }

  index = Index(arrived)
  for text in edited {
    if settled.is_empty() or text.warnings.is_empty() { continue }
    kept_warnings = staying.get(text.path)?.shared_warnings else 0
    for at in index.holders_by_rarity(text)[0] {
      other = arrived[at]
      is_at_stake = settled.has(text.path) or settled.has(other.path)
      if other.path == text.path or not is_at_stake or not text.is_comparable(other) { continue }

      // A text that was copied and then edited isn't taken for its copy, if it kept its warnings.
      to_beat = if staying.has(other.path) { 0 } else { kept_warnings }
      if text.shared_warnings(other) > to_beat and text.shared_with(other) == text.telling.size {
        settled.swap_remove(text.path)
        settled.swap_remove(other.path)
      }
    }
  }

  settled
}

// They're sorted, so that the order of a snapshot's texts decides no tie.
fn profiles(paths: [Text], snapshot: Snapshot) -> List<Profile> {
  claim is_permutation(result.map(text => text.path), paths)
  claim every text in result { text.describes(snapshot) }
  claim every text in result { text.has_warnings_of(snapshot) }
  claim every text in result {
    snapshot.texts.get(text.path) is some(contents) and text.has_words == has_a_word(contents)
  }

  warnings = snapshot.warnings.group_by(warning => warning.path)
  paths.sorted().map(path => Profile(path, snapshot.texts[path], warnings.get(path) else []))
}

fn Profile.new(path: Str, text: Str, warnings: [Warning] = []) -> Profile {
  claim result.path == path
  claim result.lines.keys() == distinct_lines(text)
  claim result.telling_contents() == telling_lines(text)
  claim result.has_words == has_a_word(text)
  claim every warning in warnings { result.has_warning(warning, text) }

  all = Lines(text)
  var lines = Set<List<u8>>()
  lines.reserve(all.lines.size)
  for number in 1..all.end() {
    invariant lines.keys() == identity.distinct_up_to(all.lines, number - 1)
    invariant every earlier in 1..number { lines.has(content_at(all.lines, earlier)) }

    lines.put(all.content(number))
  }

  positions = List.filled_by(lines.size, at => Size(at))
  worded = positions.filter(at => words.has_word(lines.key_at(at)))
  prove positions.map(at => lines.keys().get(at) else []) == lines.keys()
  prove worded.map(at => lines.keys().get(at) else [])
    == lines.keys().filter(line => words.is_worded(line))

  counts = warning_counts(all, warnings)
  telling = if worded.is_empty() { positions } else { worded }
  path_parts = path.split('/').map(part => "{part}").reversed()
  Profile { path, path_parts, lines, has_words: not worded.is_empty(), telling, warnings: counts }
}

fn warning_counts(all: Lines, warnings: [Warning]) -> Map<(Text, List<u8>), Int> {
  claim every warning in warnings {
    warning.line > all.end() or result.has((warning.rule, content_at(all.lines, warning.line)))
  }

  // Warnings are counted by line first, so that a long line isn't read again for each one.
  var by_line = Map<(Text, Size), Int>(), counts = Map<(Text, List<u8>), Int>()
  for warning in warnings { by_line.increment((warning.rule, warning.line)) }
  for (rule, line), count in by_line {
    invariant every key, _ in by_line {
      _rest.has(key) or key.1 > all.end() or counts.has((key.0, content_at(all.lines, key.1)))
    }

    // A warning that's past the end is refused later.
    if line <= all.end() { counts.get_or_insert((rule, all.content(line)), 0) += count }
  }

  counts
}

// The best current text that has enough of this one's lines, and that the item `left` can still
// choose. If texts share a header, any of them may have enough, so few are compared line by line.
fn Profile.best_offer(
  self,
  left: Size,
  choices: Choices<Fit>,
  arrived: [Profile],
  index: Index,
  min_likeness: Percent,
) -> Offer<Fit>? {
  claim if result is some(offer) {
    offer.right < arrived.size and @may_go_to(arrived[offer.right], min_likeness)
  }

  needed = @lines_needed(min_likeness)
  var best: Offer<Fit>? = none, seen = Set<Size>()
  for lacking, holders in index.holders_by_rarity(self) {
    // A text that hasn't been seen yet lacks all the rarer lines.
    if @telling.size - lacking < (best?.score.shared_lines else needed) { break }
    for right in holders {
      if not @is_comparable(arrived[right]) or not seen.add(right) { continue }
      at_best = Offer { right, score: @fit_at_best(arrived[right], lacking) }
      if not choices.improves_on(left, at_best, best) { continue }

      offer = Offer { right, score: @fit(arrived[right]) }
      if offer.score.shared_lines >= needed and choices.improves_on(left, offer, best) {
        best = offer
      }
    }
  }

  best
}

// Any text can have a blank line or a bracket, so one that has nothing else isn't taken for renamed
// to one with a word.
fn Profile.is_comparable(self, now: Profile) -> Bool {
  @has_words or not now.has_words or now.path == @path
}

// It's a share of the old text alone, so that inserting lines can't hide a rename.
fn Profile.lines_needed(self, min_likeness: Percent) -> Int {
  claim 100 * result >= min_likeness * @telling.size

  (@telling.size * min_likeness).ceil_div(100)
}

fn Profile.is_anchored_in(self, now: Profile, min_likeness: Percent) -> Bool {
  claim result == (@has_line_warning_in(now) and @fits(now, min_likeness))

  @shares_line_warning(now) and @shared_with(now) >= @lines_needed(min_likeness)
}

// A warning on the whole text or on its end doesn't count, since any text can have the same one.
fn Profile.shares_line_warning(self, other: Profile) -> Bool {
  @warnings.any((kind, _) => @lines.has(kind.1) and other.warnings.has(kind))
}

fn Profile.shared_with(self, other: Profile) -> Size {
  @telling.count(at => other.lines.has(@lines.key_at(at)))
}

fn Profile.shared_warnings(self, other: Profile) -> Int {
  var shared = 0
  for kind, count in @warnings { shared += min(count, other.warnings.get(kind) else 0) }
  shared
}

fn Profile.shared_path_parts(self, other: Profile) -> Size {
  (a, b) = (@path_parts[..], other.path_parts[..])
  var count = 0
  while count < min(a.size, b.size) and a[count] == b[count] { count += 1 }
  count
}

fn Profile.fit(self, other: Profile) -> Fit {
  claim result.shared_lines == @telling_contents().count(line => other.lines.has(line))

  @fit_sharing(other, @shared_with(other), @lines.count(line => other.lines.has(line)))
}

// A text that has nowhere else to go keeps its path, however few of its lines are left, unless
// another has more lines with a word there. So it wins every tie.
fn Profile.fit_in_place(self, now: Profile) -> Fit {
  Fit {
    has_words: true,
    shared_lines: if @has_words { @shared_with(now) } else { 0 },
    shared_warnings: Int.max_value(),
    shared_path_parts: 0,
    minus_differing_lines: 0,
  }
}

// No text that lacks this many of the telling lines fits better.
fn Profile.fit_at_best(self, other: Profile, lacking: Size) -> Fit {
  @fit_sharing(other, @telling.size - lacking, min(@lines.size - lacking, other.lines.size))
}

// The fit of a text that shares this many telling lines, and this many lines in all.
fn Profile.fit_sharing(self, other: Profile, shared_lines: Size, common: Int) -> Fit {
  Fit {
    has_words: @has_words,
    shared_lines,
    shared_warnings: @shared_warnings(other),
    shared_path_parts: @shared_path_parts(other),
    minus_differing_lines: 2 * common - @lines.size - other.lines.size,
  }
}

// Finds the texts that have a line, so that moving a large folder doesn't compare every pair.
type Index { holders: Map<List<u8>, List<Size>> = Map(), empty: List<Size> = [] }

fn Index.new(texts: [Profile]) -> Index {
  var index = Index {}
  for at, text in texts {
    if text.lines.is_empty() { index.empty.push(at) }
    for line in text.lines { index.holders.get_or_insert(line, []).push(at) }
  }

  index
}

// The texts that have each of this one's telling lines, with the shortest list first. An empty text
// has one list, of the other empty ones.
fn Index.holders_by_rarity(self, text: Profile) -> List<[Size]> {
  if text.lines.is_empty() { return [@empty[..]] }

  var found = List<[Size]>()
  for at in text.telling { found.push(@holders.get(text.lines.key_at(at)) else []) }
  found.sort_by_int(holders => holders.size)
  found
}

// The rest is for the proofs. It ties a profile to the text that it was made from.

spec fn Profile.fits(self, other: Profile, min_likeness: Int) -> Bool {
  opaque

  100 * @telling_contents().count(line => other.lines.has(line)) >= min_likeness * @telling.size
}

spec fn Profile.may_go_to(self, now: Profile, min_likeness: Int) -> Bool {
  now.path == @path or (@fits(now, min_likeness) and (@has_words or not now.has_words))
}

spec fn Profile.telling_contents(self) -> [[u8]] {
  @telling.map(at => @lines.keys().get(at) else [])
}

spec fn Profile.describes(self, snapshot: Snapshot) -> Bool {
  opaque

  snapshot.texts.get(@path) is some(text)
    and @lines.keys() == distinct_lines(text)
    and @telling_contents() == telling_lines(text)
}

spec fn Profile.has_warning(self, warning: Warning, text: Str) -> Bool {
  content = content_at(text.lines(), warning.line)
  not (1 <= warning.line <= text.lines().size)
    or (@lines.has(content) and @warnings.has((warning.rule, content)))
}

spec fn Profile.has_warnings_of(self, snapshot: Snapshot) -> Bool {
  opaque

  snapshot.texts.get(@path) is some(text)
    and every warning in snapshot.warnings { warning.path != @path or @has_warning(warning, text) }
}

spec fn Profile.has_line_warning_in(self, other: Profile) -> Bool {
  opaque

  any kind, _ in @warnings { @lines.has(kind.1) and other.warnings.has(kind) }
}

proof fn kept_warning_is_shared(
  text: Profile,
  now: Profile,
  baseline: Snapshot,
  current: Snapshot,
) {
  claim if text.has_warnings_of(baseline)
      and now.has_warnings_of(current)
      and now.path == text.path
      and keeps_a_warning(text.path, baseline, current) {
    text.has_line_warning_in(now)
  }
}

proof fn fits_means_enough(
  text: Profile,
  now: Profile,
  baseline: Snapshot,
  current: Snapshot,
  min_likeness: Int,
) {
  claim if text.describes(baseline) and now.describes(current) {
    baseline.texts.has(text.path)
      and current.texts.has(now.path)
      and text.fits(now, min_likeness)
        == has_enough_lines(current.texts[now.path], baseline.texts[text.path], min_likeness)
      and now.lines.has_all(text.lines)
        == has_every_line(current.texts[now.path], baseline.texts[text.path])
  }
}
