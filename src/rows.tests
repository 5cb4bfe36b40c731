test "a spreadsheet's export is read" {
  expect read_rows("\u{feff}a, b\r\n\"x, y\", z \r\n,\r\n\r\n1,2", ["a", "b"])
    == [Row { line: 2, cells: ["x, y", "z"] }, Row { line: 5, cells: ["1", "2"] }]
}

test "a file with other columns is refused" {
  expect read_rows(each("", "a\n", "b,a\n", "\"a,b\"\n", "a,b,c\n"), ["a", "b"]) fails Invalid {
    reason: "its first line must be a,b",
  }
}

test "a broken row is refused with its line" {
  expect read_table("a,b\n1,\"2\n") fails Invalid { reason: "line 2: a quote isn't closed" }
  expect read_table("a,b\n1\n") fails Invalid { .. }
  expect read_table([0xff]) fails Invalid { reason: "it isn't UTF-8 text" }
}
