// Lines up two versions of a text.
import diff
import ./lines { Lines }

// Where a line is, in terms that mean the same in both versions: the current one's line numbers.
pub data Place {
  // This is none for a line that was added, removed, edited or moved.
  kept_line: Size? = none,
}

// The place of each line of each version, by its number.
pub data Alignment { before: List<Place>, after: List<Place> }

pub fn align(before: Lines, after: Lines) -> Alignment {
  var ids = Map<Text, Size>()
  before_ids = content_ids(before, edit ids)
  after_ids = content_ids(after, edit ids)
  before_counts = occurrences(before_ids, ids.size)
  after_counts = occurrences(after_ids, ids.size)

  var alignment = Alignment {
    before: List.filled(before_ids.size, Place {}),
    after: List.filled(after_ids.size, Place {}),
  }

  // A large diff needn't be the shortest. Leaving out the lines that only one version has keeps it
  // small, so that no number of unrelated lines can disturb it.
  before_shared = lines_where(before_ids, id => after_counts[id] > 0)
  after_shared = lines_where(after_ids, id => before_counts[id] > 0)
  changes = diff.items(
    before_shared.map(line => before_ids[line]),
    after_shared.map(line => after_ids[line]),
  )

  for change in changes {
    :same(before_index, after_index) = change else continue
    line = after_shared[after_index]
    alignment.before[before_shared[before_index]].kept_line = line
    alignment.after[line].kept_line = line
  }

  alignment
}

// Gives each line a small number that stands for its content.
fn content_ids(lines: Lines, edit ids: Map<Text, Size>) -> List<Size> {
  var found = List<Size>()
  for line in 0..=lines.end() {
    unused = ids.size
    found.push(ids.get_or_insert(lines.content(line), unused))
  }

  found
}

fn occurrences(ids: [Size], distinct: Size) -> List<Int> {
  var counts = List.filled(distinct, 0)
  for id in ids { counts[id] += 1 }
  counts
}

fn lines_where(ids: [Size], is_wanted: fn(Size) -> Bool) -> List<Size> {
  var found = List<Size>()
  for line, id in ids {
    if is_wanted(id) { found.push(line) }
  }

  found
}
