test "spaces, comments and blank lines are skipped" {
  expect parse("# a show\n0:\n\n1: 01FF 7e  # note: 00\r\n2: # idle") == [[], [1, 255, 0x7e], []]
}

test "a lost line or a wrong digit is refused" {
  expect parse("0:\n\n2: 7e") fails BadLine { line: 3, tick: 1 }
  expect parse(each("0", "0: 7", "0: 7g", "x: 7e", "7e")) fails BadLine { line: 1, tick: 0 }
}
