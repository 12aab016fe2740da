// Follows a warned line's witnesses from its old text to others. They're the nearest lines that
// have a word and occur exactly once in that text, so they tell moved code from code that's common.
import ./identity { has_lost_a_line }
import ./lines { Lines }
import ./spans { Span }
import ./texts { Texts }
import ./words

const witnesses_per_side = 5

// Where a witness is, seen from the warned line.
type Side = above | itself | below

// A witness that has left its text, and has arrived in another. `arrival` is its place in a Trail.
pub type Witness { arrival: Size, side: Side }

// A receiving text that has a line which its own old version didn't.
data Holder { receiver: Size, span: Span }

// The lines of a receiving text that have a witness on its proper side, given the witness's span.
table supported_lines(side: Side, witness: Span) -> Span {
  :above  | _ => Span { first: witness.first + 1, last: Size.largest() }
  :itself | _ => Span { first: 1, last: Size.largest() }
  :below  | _ => Span { first: 1, last: witness.last - 1 }
}

// Knows which lines have arrived in each receiving text, and where one line's witnesses went.
pub type Trail {
  arrivals: Map<List<u8>, List<Holder>>,
  // The receivers that have any of the witnesses that were last followed.
  pub readonly reached: List<Size>,
  // By receiver, the lines that are supported by each of those witnesses that it holds.
  supported: List<List<Span>>,
}

// The receivers are current paths, and are known by their positions from here on.
pub fn Trail.new(receivers: Set<Text>, texts: Texts) -> Trail {
  old_paths = texts.predecessors()
  var arrivals = Map<List<u8>, List<Holder>>()
  for receiver, path in receivers.keys() {
    was = if old_paths.get(path) is some(old_path) {
      texts.baseline.texts[old_path][..]
    } else {
      ""
    }

    had = spans.by_content(was)
    for content, span in spans.by_content(texts.current.texts[path]) {
      if not had.has(content) {
        arrivals.get_or_insert(content, []).push(Holder { receiver, span })
      }
    }
  }

  Trail { arrivals, reached: [], supported: List.filled(receivers.size, List<Span>()) }
}

pub fn Trail.follow(edit self, witnesses: [Witness]) {
  for receiver in @reached { @supported[receiver].clear() }
  @reached.clear()
  for witness in witnesses {
    for Holder { receiver, span } in @arrivals.value_at(witness.arrival) {
      if @supported[receiver].is_empty() { @reached.push(receiver) }
      @supported[receiver].push(supported_lines(witness.side, span))
    }
  }
}

// How many of the witnesses that were last followed a receiver has, on any side.
pub fn Trail.held_by(self, receiver: Size) -> Size { @supported[receiver].size }

// How many of those have moved with one of its lines.
pub fn Trail.moved_with(self, receiver: Size, line: Size) -> Size {
  @supported[receiver].count(span => span.has(line))
}

// A line that can be a witness. It has an arrival if it has left its text, and a receiver has it.
data Marker { line: Size, arrival: Size? }

// An old text, with its markers from the top down.
pub type Source { pub readonly end: Size, markers: List<Marker> }

pub fn Source.new(old_path: Text, texts: Texts, trail: Trail) -> Source {
  claim result.describes(old_path, texts)

  text = texts.baseline.texts[old_path]
  var source = Source { end: Lines(text).end(), markers: [] }
  staying = spans.by_content(texts.remains_of(old_path) else return source)
  for content, span in spans.by_content(text) {
    if span.first != span.last or not words.has_word(content) { continue }
    arrival = if staying.has(content) { none } else { trail.arrivals.position(content) }
    source.markers.push(Marker { line: span.first, arrival })
  }

  source
}

// Those of a line's witnesses that can have moved with it. The whole text and its end have none.
pub fn Source.witnesses(self, line: Size) -> List<Witness> {
  claim result.is_empty() or (0 < line < @end and @has_departure())

  if line == 0 or line >= @end { return [] }

  start = @markers.partition_point(marker => marker.line < line)
  end = @markers.partition_point(marker => marker.line <= line)
  departed(@markers[..start].last_items(witnesses_per_side), :above)
    + departed(@markers[start..end], :itself)
    + departed(@markers[end..].first_items(witnesses_per_side), :below)
}

fn departed(markers: [Marker], side: Side) -> List<Witness> {
  claim result.is_empty() or any marker in markers { marker.arrival is not none }

  markers.filter_map(marker => some(Witness { arrival: try marker.arrival, side }))
}

// The rest is for the proofs.

pub spec fn Source.has_departure(self) -> Bool {
  any marker in @markers { marker.arrival is not none }
}

pub spec fn Source.describes(self, old_path: Text, texts: Texts) -> Bool {
  texts.baseline.texts.get(old_path) is some(text)
    and @end == text.lines().size + 1
    and (not @has_departure()
      or has_lost_a_line(old_path, texts.baseline, texts.current, texts.successors))
}
