expect wording("line too long (88 > 79)") == wording("line too long (104 > 79)")
expect wording("x1 is unused") != wording("x2 is unused")
expect wording("é1 is unused") == wording("é2 is unused")
expect wording("a < b") != wording("a > b")

fn line_likeness(a: Str, b: Str) -> Int {
  var vocabulary = Vocabulary()
  likeness(vocabulary.words_of(a), vocabulary.words_of(b))
}

expect line_likeness("f(a, b)", "b + f[a]") == 100
expect line_likeness("f(a)", "f(b)") == 50
expect line_likeness("f(a);", "g(b);") == 0
expect line_likeness("a a a", "a") == 50
expect line_likeness("}", "};") == 100
expect line_likeness("", "a") == 0

type WordId = Int where 0 <= it < 8

fn line_of(ids: [WordId]) -> Text { ids.map(id => "w{id} ").join("") }

test "likeness counts the words in both lines, however much longer one is" (
  short: List<WordId>,
  piece: List<WordId>,
  repeats: u8,
) {
  (a, b) = (line_of(short), line_of(piece).repeat(repeats))
  shared = Set.of(short)
    .keys()
    .sum(id => min(short.count(other => other == id), piece.count(other => other == id) * repeats))
  total = short.size + piece.size * repeats
  expected = if total == 0 { 100 } else { 200 * shared / total }
  expect line_likeness(a, b) == expected and line_likeness(b, a) == expected
}

const name_ends: List<Text> = ["a", "z", "A", "Z", "_", "第x"]
const other_ends: List<Text> = [" ", "#", ".", "-", "@", "[", "‘", "行", "é", "٣", "x "]

test "digits may change exactly where they don't follow a name, whatever is around them" (
  start: Text,
  rest: Text,
  a: u16,
  b: u16,
) {
  expect wording("{a}{rest}") == wording("{b}{rest}")
  for end in other_ends {
    expect wording("{start}{end}{a}{rest}") == wording("{start}{end}{b}{rest}")
  }

  for end in name_ends {
    expect (wording("{start}{end}1{a}{rest}") == wording("{start}{end}1{b}{rest}")) == (a == b)
  }
}

test "nothing but a number can take a number's place" {
  for other in ["", "\u{ff}"] + List.filled_by(128, code => "{Char(u8(code))}") {
    expect (wording("({other})") == wording("(7)")) == (other.to_int() is not none)
  }
}
