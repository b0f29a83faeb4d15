fn outline(text: Str) -> List<Text> {
  rows_of(text).map(row => "{row.line}: {row.cells.join("|")}")
}

test "each line has its own separator, and blank lines keep their numbers" {
  expect outline("a\tb,c\r\n\r\nd,e、f\n,,\ng，h\ni、j")
    == ["1: a|b,c", "3: d|e、f", "5: g|h", "6: i|j"]
}

test "a spreadsheet's quotes are understood" {
  expect outline("\"a,b\",c\nd\t\"e\nf\"\tg\nh") == ["1: a,b|c", "2: d|e\nf|g", "4: h"]
}

test "stray quotes don't swallow the rows between them" {
  expect outline("a,\"b\nc,d\ne,f\"") == ["1: a|\"b", "2: c|d", "3: e|f\""]
  expect outline("a\t\"\tx\nb\t\"\ty") == ["1: a|\"|x", "2: b|\"|y"]
}

test "a row is rewritten, inserted or removed without touching the others" {
  text = "a,b\n\nc,\"d\ne\"\nf\tg"
  row = rows_of(text)[1]
  expect with_row(text, Row { ..row, cells: ["x,y", "z"] }) == "a,b\n\n\"x,y\",z\nf\tg"
  expect with_row(text, Row { ..row, height: 0, cells: ["x"] }) == "a,b\n\nx\nc,\"d\ne\"\nf\tg"
  expect without_row(text, row) == "a,b\n\nf\tg"
}

type Piece = word | comma | tab | quote | line_break

test "every line with a word on it is in exactly one row" (pieces: List<Piece>) {
  text = pieces
    .map(piece => match piece {
      :word => "a"
      :comma => ","
      :tab => "\t"
      :quote => "\""
      :line_break => "\n"
    })
    .join("")
  rows = rows_of(text)
  for index, line in text.lines() {
    if line.has('a') {
      expect rows.count(row => row.line <= index + 1 < row.line + row.height) == 1
    }
  }

  expect rows.sum(row => row.cells.sum(cell => cell.count("a"))) == text.count("a")
}
