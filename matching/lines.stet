// A text's lines, numbered as warnings number them.

const byte_order_mark = "\u{feff}"

// A line's content never has a space, so neither of these can be mistaken for one.
const whole_text = "whole text"
const end_of_text = "end of text"

pub type Lines { lines: List<Str> }

// A byte order mark isn't part of the first line, since it stays behind when that line moves down.
pub fn Lines.new(text: Str) -> Lines { Lines { lines: text.trim_prefix(byte_order_mark).lines() } }

// The number after the last line's, where checkers report what's missing at the end of a text.
pub fn Lines.end(self) -> Int { @lines.size + 1 }

// The line as it's written. The whole text and its end have nothing to show.
pub fn Lines.written(self, number: Int) -> Str {
  require 0 <= number <= @end()

  if number == 0 or number == @end() { "" } else { @lines[number - 1] }
}

// What lines are compared by. White space is left out, so that indenting a line doesn't change it.
pub fn Lines.content(self, number: Int) -> Text {
  require 0 <= number <= @end()

  if number == 0 { return whole_text }
  if number == @end() { return end_of_text }

  var content = ""
  for piece in @written(number).words() { content.add(piece) }
  content
}
