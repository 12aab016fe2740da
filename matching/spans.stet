// Runs of lines within one version of a text.

// Both ends are included, and are numbered as in the text that the span is of.
pub data Span { first: Size = 0, last: Size = 0 }

pub fn Span.has(self, line: Size) -> Bool { @first <= line <= @last }

// How many of some sorted lines it has.
pub fn Span.count(self, lines: [Size]) -> Int {
  lines.partition_point(line => line <= @last) - lines.partition_point(line => line < @first)
}
