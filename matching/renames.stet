// Works out which current text each of the baseline's texts became.
import ./best_first { Offer }
import ./lines { Lines }
import ./options { Options, Percent }
import ./snapshot { InputError, Snapshot, Warning }
import ./words

// A text's distinct lines, and those that it's recognized by. Any two texts share their brackets
// and blank lines, so those are only telling in a text that has nothing else.
data Profile {
  path: Text,
  lines: Set<List<u8>>,
  has_words: Bool,
  // These are positions in `lines`.
  telling: List<Size>,
  // How many warnings it has from each rule, on lines with each content.
  warnings: Map<(Text, List<u8>), Int>,
}

// How well a current text fits an old one. The later fields only break ties.
data Fit {
  // Brackets and blank lines are found anywhere, so a text that has nothing else chooses last.
  has_words: Bool,
  shared_lines: Size,
  shared_warnings: Int,
  shared_path_parts: Size,
  minus_differing_lines: Int,
}

Fit is Ordered

// Maps the path of each old text that still exists to its current path. No two share one.
pub fn successors(baseline: Snapshot, current: Snapshot, options: Options) -> Map<Text, Text> {
  var found = Map<Text, Text>(), claimed = Set<Text>()
  for old_path, path in options.renames {
    if claimed.has(path) { fail InputError.renamed_twice(path) }
    claimed.add(path)
    if baseline.texts.has(old_path) and current.has_path(path) { found[old_path] = path }
  }

  var edited = List<Text>()
  for path, text in baseline.texts {
    if options.renames.has(path) { continue }
    if not claimed.has(path) and is_unchanged(path, text, current) {
      found[path] = path
      claimed.add(path)
    } else {
      edited.push(path)
    }
  }

  if edited.is_empty() { return found }

  // A text that the baseline lists without its contents was there all along, unless it was renamed.
  arrived = current.texts.keys().filter(path => {
    was_there = baseline.other_paths.has(path) and not options.renames.has(path)
    (baseline.texts.has(path) or not was_there) and not claimed.has(path)
  })

  detected =
    detect(profiles(edited, baseline), profiles(arrived, current), options.min_text_likeness)
  for old_path, path in detected {
    found[old_path] = path
    claimed.add(path)
  }

  // What's left under its own path was edited or rewritten in place.
  for path in edited {
    if not found.has(path) and not claimed.has(path) and current.has_path(path) {
      found[path] = path
    }
  }

  found
}

// Returns the successors that have another path, in order.
pub fn changed(successors: Map<Text, Text>) -> Map<Text, Text> {
  moved = successors.keys().filter(path => successors[path] != path)
  Map.of(moved.sorted(), path => (path, successors[path]))
}

// Whether an old text is still under its path, as far as the snapshot tells.
fn is_unchanged(path: Str, text: Str, current: Snapshot) -> Bool {
  if current.texts.get(path) is some(now) { now == text } else { current.other_paths.has(path) }
}

// Finds where the old texts that changed went. One that stayed under its path may be left out.
fn detect(
  take edited: List<Profile>,
  take arrived: List<Profile>,
  min_likeness: Percent,
) -> Map<Text, Text> {
  intact = intact_paths(edited, arrived)
  edited.retain(text => not intact.has(text.path))
  arrived.retain(text => not intact.has(text.path))

  index = Index(arrived)
  settled = settled_paths(edited, arrived, index, min_likeness)
  chosen = best_first.pair(edited.size, at => {
    if settled.has(edited[at].path) { return [] }
    edited[at].offers(arrived, index, min_likeness)
      .filter(offer => not settled.has(arrived[offer.right].path))
  })

  var detected = Map<Text, Text>()
  for at, choice in chosen {
    if choice is some(offer) { detected[edited[at].path] = arrived[offer.right].path }
  }

  detected
}

// The paths that still have every line of their old text, as they do when lines were only inserted.
fn intact_paths(edited: [Profile], arrived: [Profile]) -> Set<Text> {
  at_path = by_path(arrived)
  var intact = Set<Text>()
  for text in edited {
    if at_path.get(text.path) is some(at) and arrived[at].lines.has_all(text.lines) {
      intact.add(text.path)
    }
  }

  intact
}

fn by_path(texts: [Profile]) -> Map<Text, Size> {
  var found = Map<Text, Size>()
  for at, text in texts { found[text.path] = at }
  found
}

// A text stays under its path while enough of its lines do. But texts that are much alike can take
// each other's paths. So if all of a text's lines and some of its warnings are under another path,
// neither path is settled.
fn settled_paths(
  edited: [Profile],
  arrived: [Profile],
  index: Index,
  min_likeness: Percent,
) -> Set<Text> {
  at_path = by_path(arrived)
  var staying = Map<Text, Fit>()
  for text in edited {
    at = at_path.get(text.path) else continue
    fit = text.fit(arrived[at])
    if fit.shared_lines >= text.lines_needed(min_likeness) { staying[text.path] = fit }
  }

  var settled = Set.of(staying.keys())
  for text in edited {
    if settled.is_empty() or text.warnings.is_empty() { continue }
    kept_warnings = staying.get(text.path)?.shared_warnings else 0
    for offer in text.offers(arrived, index, 100) {
      // A text that was copied and then edited isn't taken for its copy, if it kept its warnings.
      path = arrived[offer.right].path
      to_beat = if staying.has(path) { 0 } else { kept_warnings }
      if path != text.path and offer.score.shared_warnings > to_beat {
        settled.swap_remove(text.path)
        settled.swap_remove(path)
      }
    }
  }

  settled
}

// They're sorted, so that the order of a snapshot's texts decides no tie.
fn profiles(paths: [Text], snapshot: Snapshot) -> List<Profile> {
  warnings = snapshot.warnings.group_by(warning => warning.path)
  paths.sorted().map(path => Profile(path, snapshot.texts[path], warnings.get(path) else []))
}

fn Profile.new(path: Str, text: Str, warnings: [Warning] = []) -> Profile {
  all = Lines(text)
  var lines = Set<List<u8>>()
  lines.reserve(all.lines.size)
  for number in 1..all.end() { lines.put(all.content(number)) }

  positions = List.filled_by(lines.size, at => Size(at))
  worded = positions.filter(at => words.has_word(lines.key_at(at)))

  // A warning that's past the end is refused later.
  var counts = Map<(Text, List<u8>), Int>()
  for warning in warnings {
    if warning.line <= all.end() { counts.increment((warning.rule, all.content(warning.line))) }
  }

  telling = if worded.is_empty() { positions } else { worded }
  Profile { path, lines, has_words: not worded.is_empty(), telling, warnings: counts }
}

// The current texts that have enough of this one's lines.
fn Profile.offers(
  self,
  arrived: [Profile],
  index: Index,
  min_likeness: Percent,
) -> List<Offer<Fit>> {
  needed = @lines_needed(min_likeness)
  index.candidates(self, needed)
    .map(right => Offer { right, score: @fit(arrived[right]) })
    .filter(offer => offer.score.shared_lines >= needed)
}

// It's a share of the old text alone, so that inserting lines can't hide a rename.
fn Profile.lines_needed(self, min_likeness: Percent) -> Int {
  (@telling.size * min_likeness).ceil_div(100)
}

fn Profile.shared_with(self, other: Profile) -> Size {
  @telling.count(at => other.lines.has(@lines.key_at(at)))
}

fn Profile.shared_warnings(self, other: Profile) -> Int {
  @warnings.map((kind, count) => min(count, other.warnings.get(kind) else 0)).sum()
}

fn Profile.fit(self, other: Profile) -> Fit {
  common = @lines.count(line => other.lines.has(line))
  Fit {
    has_words: @has_words,
    shared_lines: @shared_with(other),
    shared_warnings: @shared_warnings(other),
    shared_path_parts: shared_path_parts(@path, other.path),
    minus_differing_lines: 2 * common - @lines.size - other.lines.size,
  }
}

// Counts from the end, which is what stays the same when a folder is moved.
fn shared_path_parts(a: Str, b: Str) -> Size {
  a_parts = a.split('/').list().reversed()
  b_parts = b.split('/').list().reversed()
  var count = 0
  while count < min(a_parts.size, b_parts.size) and a_parts[count] == b_parts[count] { count += 1 }
  count
}

// Finds the texts that have a line, so that moving a large folder doesn't compare every pair.
type Index { holders: Map<List<u8>, List<Size>> = Map(), empty: List<Size> = [] }

fn Index.new(texts: [Profile]) -> Index {
  var index = Index {}
  for at, text in texts {
    if text.lines.is_empty() { index.empty.push(at) }
    for line in text.lines { index.holders.get_or_insert(line, []).push(at) }
  }

  index
}

// Returns all the texts that share `needed` lines with this one, and perhaps some others. Such a
// text can lack only so many lines, so it's enough to look up one more than that, the rarest first.
fn Index.candidates(self, text: Profile, needed: Int) -> List<Size> {
  if text.lines.is_empty() { return @empty }

  var rarest = text.telling.map(at => @holders.position(text.lines.key_at(at)))
  rarest.sort_by_int(at => if at is some(held) { @holders.value_at(held).size } else { 0 })
  var found = Set<Size>()
  for at in rarest.first_items(rarest.size - needed + 1) {
    if at is some(held) { found.extend(@holders.value_at(held)) }
  }

  found.keys()
}
