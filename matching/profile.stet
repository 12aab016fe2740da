// What a text is recognized by, when its path may have changed.
import ./identity {
  distinct_lines, has_a_word, has_enough_lines, has_every_line, keeps_a_warning, telling_lines,
}
import ./lines { Lines, content_at }
import ./options { Percent }
import ./snapshot { Snapshot, Warning }
import ./words

// A text's distinct lines, and those that it's recognized by. Any two texts share their brackets
// and blank lines, so those are only telling in a text that has nothing else.
pub data Profile {
  path: Text,
  // These are in reverse, since the end is what stays the same when a folder is moved.
  path_parts: List<Text>,
  lines: Set<List<u8>>,
  has_words: Bool,
  // These are positions in `lines`.
  telling: List<Size>,
  // How many warnings it has from each rule, on lines with each content.
  warnings: Map<(Text, List<u8>), Int>,
}

// They're sorted, so that the order of a snapshot's texts decides no tie.
pub fn profiles(paths: [Text], snapshot: Snapshot) -> List<Profile> {
  claim is_permutation(result.map(text => text.path), paths)
  claim if paths.all_distinct(path => path) { result.all_distinct(text => text.path) }
  claim every text in result { paths.has(text.path) and text.is_of(snapshot) }
  claim every path in paths {
    any text in result { text.path == path }
  }

  warnings = snapshot.warnings.group_by(warning => warning.path)
  paths.sorted().map(path => Profile(path, snapshot.texts[path], warnings.get(path) else []))
}

pub fn Profile.new(path: Str, text: Str, warnings: [Warning] = []) -> Profile {
  claim result.path == path
  claim result.lines.keys() == distinct_lines(text)
  claim result.telling_contents() == telling_lines(text)
  claim result.has_words == has_a_word(text)
  claim every warning in warnings { result.has_warning(warning, text) }

  all = Lines(text)
  var lines = Set<List<u8>>()
  lines.reserve(all.lines.size)
  for number in 1..all.end() {
    invariant lines.keys() == identity.distinct_up_to(all.lines, number - 1)
    invariant every earlier in 1..number { lines.has(content_at(all.lines, earlier)) }

    lines.put(all.content(number))
  }

  positions = List.filled_by(lines.size, at => Size(at))
  worded = positions.filter(at => words.has_word(lines.key_at(at)))
  prove positions.map(at => lines.keys().get(at) else []) == lines.keys()
  prove worded.map(at => lines.keys().get(at) else [])
    == lines.keys().filter(line => words.is_worded(line))

  counts = warning_counts(all, warnings)
  telling = if worded.is_empty() { positions } else { worded }
  path_parts = path.split('/').map(part => "{part}").reversed()
  Profile { path, path_parts, lines, has_words: not worded.is_empty(), telling, warnings: counts }
}

fn warning_counts(all: Lines, warnings: [Warning]) -> Map<(Text, List<u8>), Int> {
  claim every warning in warnings {
    warning.line > all.end() or result.has((warning.rule, content_at(all.lines, warning.line)))
  }

  // Warnings are counted by line first, so that a long line isn't read again for each one.
  var by_line = Map<(Text, Size), Int>(), counts = Map<(Text, List<u8>), Int>()
  for warning in warnings { by_line.increment((warning.rule, warning.line)) }
  for (rule, line), count in by_line {
    invariant every key, _ in by_line {
      _rest.has(key) or key.1 > all.end() or counts.has((key.0, content_at(all.lines, key.1)))
    }

    // A warning that's past the end is refused later.
    if line <= all.end() { counts.get_or_insert((rule, all.content(line)), 0) += count }
  }

  counts
}

// Any text can have a blank line or a bracket, so one that has nothing else isn't taken for renamed
// to one with a word.
pub fn Profile.is_comparable(self, now: Profile) -> Bool {
  @has_words or not now.has_words or now.path == @path
}

// It's a share of the old text alone, so that inserting lines can't hide a rename.
pub fn Profile.lines_needed(self, min_likeness: Percent) -> Int {
  claim 100 * result >= min_likeness * @telling.size

  (@telling.size * min_likeness).ceil_div(100)
}

// A warning on the whole text or on its end doesn't count, since any text can have the same one.
pub fn Profile.shares_line_warning(self, other: Profile) -> Bool {
  @warnings.any((kind, _) => @lines.has(kind.1) and other.warnings.has(kind))
}

pub fn Profile.shared_with(self, other: Profile) -> Size {
  @telling.count(at => other.lines.has(@lines.key_at(at)))
}

pub fn Profile.shared_warnings(self, other: Profile) -> Int {
  var shared = 0
  for kind, count in @warnings { shared += min(count, other.warnings.get(kind) else 0) }
  shared
}

pub fn Profile.shared_path_parts(self, other: Profile) -> Size {
  (a, b) = (@path_parts[..], other.path_parts[..])
  var count = 0
  while count < min(a.size, b.size) and a[count] == b[count] { count += 1 }
  count
}

pub fn by_path(texts: [Profile]) -> Map<Text, Size> {
  claim every path, at in result { at < texts.size and texts[at].path == path }
  claim every text in texts { result.has(text.path) }

  var found = Map<Text, Size>()
  for at, text in texts { found[text.path] = at }
  found
}

// Finds the texts that have a line, so that moving a large folder doesn't compare every pair.
pub type Index { holders: Map<List<u8>, List<Size>> = Map(), empty: List<Size> = [] }

pub fn Index.new(texts: [Profile]) -> Index {
  var index = Index {}
  for at, text in texts {
    if text.lines.is_empty() { index.empty.push(at) }
    for line in text.lines { index.holders.get_or_insert(line, []).push(at) }
  }

  index
}

// The texts that have each of this one's telling lines, with the shortest list first. An empty text
// has one list, of the other empty ones.
pub fn Index.holders_by_rarity(self, text: Profile) -> List<[Size]> {
  if text.lines.is_empty() { return [@empty[..]] }

  var found = List<[Size]>()
  for at in text.telling { found.push(@holders.get(text.lines.key_at(at)) else []) }
  found.sort_by_int(holders => holders.size)
  found
}

// The rest is for the proofs. It ties a profile to the text that it was made from.

pub spec fn Profile.fits(self, other: Profile, min_likeness: Int) -> Bool {
  opaque

  100 * @telling_contents().count(line => other.lines.has(line)) >= min_likeness * @telling.size
}

pub spec fn Profile.may_go_to(self, now: Profile, min_likeness: Int) -> Bool {
  now.path == @path or (@fits(now, min_likeness) and (@has_words or not now.has_words))
}

pub spec fn Profile.telling_contents(self) -> [[u8]] {
  @telling.map(at => @lines.keys().get(at) else [])
}

pub spec fn Profile.is_of(self, snapshot: Snapshot) -> Bool {
  @describes(snapshot)
    and @has_warnings_of(snapshot)
    and snapshot.texts.get(@path) is some(text)
    and @has_words == has_a_word(text)
}

pub spec fn Profile.describes(self, snapshot: Snapshot) -> Bool {
  opaque

  snapshot.texts.get(@path) is some(text)
    and @lines.keys() == distinct_lines(text)
    and @telling_contents() == telling_lines(text)
}

spec fn Profile.has_warning(self, warning: Warning, text: Str) -> Bool {
  content = content_at(text.lines(), warning.line)
  not (1 <= warning.line <= text.lines().size)
    or (@lines.has(content) and @warnings.has((warning.rule, content)))
}

pub spec fn Profile.has_warnings_of(self, snapshot: Snapshot) -> Bool {
  opaque

  snapshot.texts.get(@path) is some(text)
    and every warning in snapshot.warnings { warning.path != @path or @has_warning(warning, text) }
}

pub spec fn Profile.has_line_warning_in(self, other: Profile) -> Bool {
  opaque

  any kind, _ in @warnings { @lines.has(kind.1) and other.warnings.has(kind) }
}

pub proof fn kept_warning_is_shared(
  text: Profile,
  now: Profile,
  baseline: Snapshot,
  current: Snapshot,
) {
  claim if text.has_warnings_of(baseline)
      and now.has_warnings_of(current)
      and now.path == text.path
      and keeps_a_warning(text.path, baseline, current) {
    text.has_line_warning_in(now)
  }
}

pub proof fn fits_means_enough(
  text: Profile,
  now: Profile,
  baseline: Snapshot,
  current: Snapshot,
  min_likeness: Int,
) {
  claim if text.describes(baseline) and now.describes(current) {
    baseline.texts.has(text.path)
      and current.texts.has(now.path)
      and text.fits(now, min_likeness)
        == has_enough_lines(current.texts[now.path], baseline.texts[text.path], min_likeness)
      and now.lines.has_all(text.lines)
        == has_every_line(current.texts[now.path], baseline.texts[text.path])
  }
}
