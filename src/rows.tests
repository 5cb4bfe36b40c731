test "a spreadsheet's export is read" {
  expect read_rows("\u{feff}a, b\r\n\"x, y\", z \r\n,\r\n\r\n1,2", ["a", "b"])
    == [Row { line: 2, cells: ["x, y", "z"] }, Row { line: 5, cells: ["1", "2"] }]
}

test "a file with other columns is refused" {
  expect read_rows(each("", "a\n", "b,a\n", "\"a,b\"\n", "a,b,c\n"), ["a", "b"]) fails Invalid {
    reason: "its first line must be a,b",
  }
}

test "a broken row is refused with its line" {
  expect read_table("a,b\n1,\"2\n") fails Invalid { reason: "line 2: a quote isn't closed" }
  expect read_table("a,b\n1\n") fails Invalid { .. }
  expect read_table([0xff]) fails Invalid { reason: "it isn't UTF-8 text" }
}

test "a repeated column or a row of the wrong length is refused with its line" {
  expect read_table(each("a,b,a\n", "a, b,b\n")) fails Invalid {
    reason: "line 1: {csv.ErrorKind.duplicate_column.message()}",
  }

  expect read_table(each("a,b\n\n1\n", "a,b\n\n1,2,\n")) fails Invalid {
    reason: "line 3: {csv.ErrorKind.wrong_cell_count.message()}",
  }

  expect read_table("a,,\n1,,").columns == ["a", "", ""]
}

table Blank | cell: Str {
  empty     | ""
  spaces    | "   "
  quoted    | "\" \""
}

type Cells = List<Blank> where 1 <= it.size <= 5
type EmptyRows = List<Cells> where it.size <= 2

test "empty rows of any width, anywhere, only move the line numbers" (
  gaps: [EmptyRows; 4],
  has_mark: Bool,
  has_crlf: Bool,
) {
  var lines = List<Text>(), numbers = List<Size>()
  for at, gap in gaps {
    lines += gap.map(cells => cells.map(blank => blank.cell).join(","))
    if ["a,b", "1,", ",2"].get(at) is some(line) {
      lines.push(line)
      numbers.push(lines.size)
    }
  }

  text =
    "{if has_mark { "\u{feff}" } else { "" }}{lines.join(if has_crlf { "\r\n" } else { "\n" })}"
  expect read_rows(text, ["a", "b"])
    == [Row { line: numbers[1], cells: ["1", ""] }, Row { line: numbers[2], cells: ["", "2"] }]
}
