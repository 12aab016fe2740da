// Works out which current text each of the baseline's texts became.
import ./best_first { Offer }
import ./lines { Lines }
import ./options { Options, Percent }
import ./snapshot { InputError, Snapshot }
import ./words

// A text's distinct lines, and those that it's recognized by. Any two texts share their brackets
// and blank lines, so those are only telling in a text that has nothing else.
data Profile { path: Text, lines: Set<List<u8>>, telling: List<List<u8>> }

// How well a current text fits an old one. The later fields only break ties.
data Fit { shared_lines: Size, shared_path_parts: Size, minus_differing_lines: Int }

Fit is Ordered

// Maps the path of each old text that still exists to its current path. No two share one.
pub fn successors(baseline: Snapshot, current: Snapshot, options: Options) -> Map<Text, Text> {
  var found = Map<Text, Text>(), claimed = Set<Text>()
  for old_path, path in options.renames {
    if claimed.has(path) { fail InputError.renamed_twice(path) }
    claimed.add(path)
    if baseline.texts.has(old_path) and current.has_path(path) { found[old_path] = path }
  }

  var lost = List<Text>()
  for path, text in baseline.texts {
    if options.renames.has(path) { continue }
    if not claimed.has(path) and survives(path, text, current, options.min_text_likeness) {
      found[path] = path
      claimed.add(path)
    } else {
      lost.push(path)
    }
  }

  if lost.is_empty() { return found }

  // A text that the baseline lists without its contents was there all along, unless it was renamed.
  arrived = current.texts.keys().filter(path => {
    was_there = baseline.other_paths.has(path) and not options.renames.has(path)
    not was_there and not claimed.has(path)
  })

  detected = detect(profiles(lost, baseline), profiles(arrived, current), options.min_text_likeness)
  for old_path, path in detected {
    found[old_path] = path
    claimed.add(path)
  }

  // What's left under its own path was rewritten in place.
  for path in lost {
    if not found.has(path) and not claimed.has(path) and current.has_path(path) {
      found[path] = path
    }
  }

  found
}

// Returns the successors that have another path, in order.
pub fn changed(successors: Map<Text, Text>) -> Map<Text, Text> {
  moved = successors.keys().filter(path => successors[path] != path)
  Map.of(moved.sorted(), path => (path, successors[path]))
}

// Whether an old text is still under its own path. If too little of it is, it may have been renamed
// and its path reused.
fn survives(path: Str, text: Str, current: Snapshot, min_likeness: Percent) -> Bool {
  now = current.texts.get(path) else return current.other_paths.has(path)
  if now == text { return true }

  before = Profile(path, text)
  before.shared_with(Profile(path, now)) >= before.lines_needed(min_likeness)
}

fn detect(lost: [Profile], arrived: [Profile], min_likeness: Percent) -> Map<Text, Text> {
  index = Index(arrived)
  chosen = best_first.pair(lost.size, at => {
    needed = lost[at].lines_needed(min_likeness)
    index.candidates(lost[at], needed)
      .map(right => Offer { right, score: lost[at].fit(arrived[right]) })
      .filter(offer => offer.score.shared_lines >= needed)
  })

  var detected = Map<Text, Text>()
  for at, choice in chosen {
    if choice is some(offer) { detected[lost[at].path] = arrived[offer.right].path }
  }

  detected
}

// They're sorted, so that the order of a snapshot's texts decides no tie.
fn profiles(paths: [Text], snapshot: Snapshot) -> List<Profile> {
  paths.sorted().map(path => Profile(path, snapshot.texts[path]))
}

fn Profile.new(path: Str, text: Str) -> Profile {
  all = Lines(text)
  var lines = Set<List<u8>>()
  for number in 1..all.end() { lines.add(all.content(number)) }

  worded = lines.keys().filter(line => words.has_word(line))
  Profile { path, telling: if worded.is_empty() { lines.keys() } else { worded }, lines }
}

// It's a share of the old text alone, so that inserting lines can't hide a rename.
fn Profile.lines_needed(self, min_likeness: Percent) -> Int {
  (@telling.size * min_likeness).ceil_div(100)
}

fn Profile.shared_with(self, other: Profile) -> Size {
  @telling.count(line => other.lines.has(line))
}

fn Profile.fit(self, other: Profile) -> Fit {
  common = @lines.count(line => other.lines.has(line))
  Fit {
    shared_lines: @shared_with(other),
    shared_path_parts: shared_path_parts(@path, other.path),
    minus_differing_lines: 2 * common - @lines.size - other.lines.size,
  }
}

// Counts from the end, which is what stays the same when a folder is moved.
fn shared_path_parts(a: Str, b: Str) -> Size {
  a_parts = a.split('/').list().reversed()
  b_parts = b.split('/').list().reversed()
  var count = 0
  while count < min(a_parts.size, b_parts.size) and a_parts[count] == b_parts[count] { count += 1 }
  count
}

// Finds the texts that have a line, so that moving a large folder doesn't compare every pair.
type Index { holders: Map<List<u8>, List<Size>> = Map(), empty: List<Size> = [] }

fn Index.new(texts: [Profile]) -> Index {
  var index = Index {}
  for at, text in texts {
    if text.lines.is_empty() { index.empty.push(at) }
    for line in text.lines { index.holders.get_or_insert(line, []).push(at) }
  }

  index
}

// Returns all the texts that share `needed` lines with this one, and perhaps some others. Such a
// text can lack only so many lines, so it's enough to look up one more than that, the rarest first.
fn Index.candidates(self, text: Profile, needed: Int) -> List<Size> {
  if text.lines.is_empty() { return @empty }

  rarest = text.telling.sorted_by(line => @holders.get(line)?.size else 0)
  var found = Set<Size>()
  for line in rarest.first_items(rarest.size - needed + 1) {
    if @holders.get(line) is some(holders) { found.extend(holders) }
  }

  found.keys()
}
