test "lines count from 1, between the whole text and its end" {
  lines = Lines.new(each("one\ntwo", "one\ntwo\n", "one\r\ntwo\r\n", "\u{feff}one\ntwo\n"))
  expect lines.end() == 3
  expect [0, 1, 2, 3].map(number => lines.written(number)) == ["", "one", "two", ""]
}

test "a line's content leaves out its white space" {
  expect Lines.new(each("a=b+1", "\ta = b + 1 ", "  a =b+ 1\r\n")).content(1) == "a=b+1".bytes
}

test "no line has the content of the whole text or its end" {
  lines = Lines.new(" \nx\n")
  expect Set.of(List.filled_by(4, number => lines.content(number))).size == 4
}

expect Lines.new("").end() == 1
