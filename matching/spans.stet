// Runs of lines within one version of a text.
import ./identity { distinct_lines, distinct_up_to }
import ./lines { Lines, content_at }

// Both ends are included, and are numbered as in the text that the span is of.
pub data Span { first: Size = 0, last: Size = 0 }

pub fn Span.has(self, line: Size) -> Bool { @first <= line <= @last }

// How many of some sorted lines it has.
pub fn Span.count(self, sorted: [Size]) -> Int {
  sorted.partition_point(line => line <= @last) - sorted.partition_point(line => line < @first)
}

// The span of each content in a text, from the first line that has it to the last. The whole text
// and its end count as lines.
pub fn by_content(text: Str) -> Map<List<u8>, Span> {
  spec end = text.lines().size + 1

  claim every content: List<u8> {
    result.has(content)
      == (distinct_lines(text).has(content)
        or content == content_at(text.lines(), 0)
        or content == content_at(text.lines(), end))
  }

  claim every content, span in result {
    span.first <= end and content_at(text.lines(), span.first) == content
  }

  all = Lines(text)
  var found = Map<List<u8>, Span>()
  found.reserve(all.end() + 1)
  for line in 0..all.end() + 1 {
    invariant every content: List<u8> {
      found.has(content)
        == (distinct_up_to(all.lines, min(line, end) - 1).has(content)
          or (line > 0 and content == content_at(all.lines, 0))
          or (line > end and content == content_at(all.lines, end)))
    }

    found.get_or_insert(all.content(line), Span { first: line, last: line }).last = line
  }

  found
}
