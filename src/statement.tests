test "comments and blank lines are left out, and lines keep their numbers" {
  statements = parse("# title\n\n  one\ta  b#c  # why\r\n\ttwo")
  expect statements == [
    Statement { line: 3, keyword: "one", rest: "a  b#c" },
    Statement { line: 4, keyword: "two", rest: "" },
  ]
}

test "a section runs up to the next opener" {
  (leading, found) = sections(parse("x\na\ny\nz\nb"), ["a", "b"])
  expect leading.map(each => each.line) == [1]
  expect found.map(each => (each.head.line, each.body.size)) == [(2, 2), (5, 0)]
}

test "words are read in order" {
  var statement = parse("k 0x1F 12 4..0x100000000 at 00fF lib-1.so  the é rest")[0]
  expect statement.number("a") == 31 and statement.number("b") == 12
  expect statement.range() == Range { start: 4, end: 1 << 32 }
  expect not statement.accept("a") and statement.accept("at")
  expect statement.hex("c") == [0, 255]
  expect statement.name() == "lib-1.so"
  expect statement.finish() fails Mistake { line: 1, message: "didn't expect 'the é rest'" }
  expect statement.remainder("d") == "the é rest"
  expect statement.word("more") fails Mistake { line: 1, message: "expected more" }
}

test "a number has to fit in a word" {
  text = "k " + each("-1", "0x", "1x", "0x100000000", "99999999999999999999")
  var statement = parse(text)[0]
  expect statement.number("a size") fails Mistake { .. }
}

test "a name can't be a path" {
  text = "k " + each("a/b", "..", ".hidden", "a+b")
  var statement = parse(text)[0]
  expect statement.name() fails Mistake { .. }
}

expect parse_range(each("4..4", "8..4", "4", "4..", "0..0x100000001"), parse_number) is none
