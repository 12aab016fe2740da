expect wording("line too long (88 > 79)") == wording("line too long (104 > 79)")
expect wording("x1 is unused") != wording("x2 is unused")
expect wording("é1 is unused") != wording("é2 is unused")
expect wording("a < b") != wording("a > b")

fn line_likeness(a: Str, b: Str) -> Int {
  var vocabulary = Vocabulary()
  likeness(vocabulary.words_of(a), vocabulary.words_of(b))
}

expect line_likeness("f(a, b)", "b + f[a]") == 100
expect line_likeness("f(a)", "f(b)") == 50
expect line_likeness("f(a);", "g(b);") == 0
expect line_likeness("a a a", "a") == 50
expect line_likeness("}", "};") == 100
expect line_likeness("", "a") == 0
