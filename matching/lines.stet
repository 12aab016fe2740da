// A text's lines, numbered as warnings number them.

// A line's content never has white space, so neither of these can be mistaken for one.
const whole_text: List<u8> = [' ']
const end_of_text: List<u8> = ['\n']

pub type Lines { pub readonly lines: List<Str> }

pub fn Lines.new(text: Str) -> Lines { Lines { lines: text.lines() } }

// The number after the last line's, where checkers report what's missing at the end of a text.
pub fn Lines.end(self) -> Int { @lines.size + 1 }

// The line as it's written. The whole text and its end have nothing to show.
pub fn Lines.written(self, number: Int) -> Str {
  require 0 <= number <= @end()
  claim result == written_at(@lines, number)

  if number == 0 or number == @end() { "" } else { @lines[number - 1] }
}

// What lines are compared by. White space is left out, so that indenting a line doesn't change it.
pub fn Lines.content(self, number: Int) -> List<u8> {
  require 0 <= number <= @end()
  claim result == content_at(@lines, number)

  if number == 0 { return whole_text }
  if number == @end() { return end_of_text }

  // Most of a comparison's bytes pass through here, and this is faster than `filter`.
  line = @lines[number - 1].bytes
  var kept = List.filled(line.size, u8(0)), size = 0
  for byte in line {
    kept[size] = byte
    if not byte.is_space() { size += 1 }
  }

  kept.truncate(size)
  kept
}

pub spec fn written_at(lines: [Str], number: Int) -> Str {
  opaque

  if 1 <= number <= lines.size { lines[number - 1] } else { "" }
}

pub spec fn content_at(lines: [Str], number: Int) -> [u8] {
  opaque

  if number <= 0 { return whole_text }
  if number > lines.size { return end_of_text }
  lines[number - 1].bytes.filter(byte => not byte.is_space())
}
