// The words of a line or a message. A word is a run of letters, digits and underscores.
import ./options { Percent }

// Any character outside ASCII counts as a letter, so a word never ends inside a character.
fn is_word_byte(byte: u8) -> Bool {
  byte.is_letter() or byte.is_digit() or byte == '_' or byte >= 0x80
}

pub fn has_word(line: [u8]) -> Bool {
  claim result == is_worded(line)

  line.any(byte => is_word_byte(byte))
}

// Gives each word a small number, so that many lines can be compared quickly.
pub type Vocabulary { ids: Map<List<u8>, Size> = Map() }

// A line's words in sorted order, with any repeats.
pub type Words { ids: List<Size> }

pub fn Vocabulary.new() -> Vocabulary { Vocabulary {} }

pub fn Vocabulary.words_of(edit self, line: Str) -> Words {
  var ids = List<Size>()
  for run in line.bytes.chunks_by(byte => is_word_byte(byte)) {
    if not is_word_byte(run[0]) { continue }
    unused = @ids.size
    ids.push(@ids.get_or_insert(run, unused))
  }

  Words { ids: ids.sorted() }
}

// How many of two lines' words are in both, rounded down. Two lines of punctuation are alike.
pub fn likeness(a: Words, b: Words) -> Percent {
  total = a.ids.size + b.ids.size
  if total == 0 { return 100 }

  shared = if a.ids.size > searching_ratio * b.ids.size {
    shared_by_search(b.ids, a.ids)
  } else if b.ids.size > searching_ratio * a.ids.size {
    shared_by_search(a.ids, b.ids)
  } else {
    shared_by_merge(a.ids, b.ids)
  }

  200 * shared / total
}

// A minified line may be compared with thousands of short ones, so it isn't read through for each.
// A line is searched if it has more than this many times the other's words.
const searching_ratio = 16

fn shared_by_search(short: [Size], long: [Size]) -> Int {
  var shared = 0, at = 0
  for id in short {
    at += long[at..].partition_point(other => other < id)
    if long.get(at) == id {
      shared += 1
      at += 1
    }
  }

  shared
}

fn shared_by_merge(a: [Size], b: [Size]) -> Int {
  var shared = 0, i = 0, j = 0
  while i < a.size and j < b.size {
    (left, right) = (a[i], b[j])
    if left == right { shared += 1 }
    if left <= right { i += 1 }
    if right <= left { j += 1 }
  }

  shared
}

// What stands for a number in a wording. No text has this byte, since it isn't valid in UTF-8.
const number_mark: u8 = 0xFF

// Returns a message without its numbers, since the line numbers and lengths that it quotes change
// with any edit. Digits that follow an ASCII letter or an underscore, as in x2, are kept.
pub fn wording(message: Str) -> List<u8> {
  claim result == without_numbers(message)

  var out = List<u8>(), in_name = false, in_number = false
  for at, byte in message.bytes {
    // The two flags say all that the next byte needs to know about the ones before it.
    invariant out == without_numbers_up_to(message.bytes, at)
    invariant in_number == is_in_number(message.bytes, at - 1)
    invariant in_name
      == (at > 0
        and not in_number
        and message.bytes[at - 1] is 'a'..='z' | 'A'..='Z' | '0'..='9' | '_')

    is_number = byte.is_digit() and not in_name
    if not is_number { out.push(byte) } else if not in_number { out.push(number_mark) }
    in_name = byte.is_letter() or byte == '_' or (in_name and byte.is_digit())
    in_number = is_number
  }

  out
}

pub spec fn without_numbers(message: Str) -> [u8] {
  opaque

  without_numbers_up_to(message.bytes, message.size)
}

spec fn without_numbers_up_to(message: [u8], end: Int) -> [u8] {
  decreases end

  if not (0 < end <= message.size) { return [] }
  earlier = without_numbers_up_to(message, end - 1)
  if not is_in_number(message, end - 1) { return earlier + [message[end - 1]] }
  if is_in_number(message, end - 2) { earlier } else { earlier + [number_mark] }
}

// A number is a whole run of digits that doesn't directly follow an ASCII letter or an underscore.
spec fn is_in_number(message: [u8], at: Int) -> Bool {
  decreases at

  if not (0 <= at < message.size and message[at] is '0'..='9') { return false }
  if at == 0 { return true }
  if message[at - 1] is '0'..='9' { return is_in_number(message, at - 1) }
  message[at - 1] is not 'a'..='z' | 'A'..='Z' | '_'
}

pub spec fn is_worded(line: [u8]) -> Bool {
  any byte in line { is_in_word(byte) }
}

spec fn is_in_word(byte: u8) -> Bool {
  byte is 'a'..='z' | 'A'..='Z' | '0'..='9' | '_' or byte >= 0x80
}
