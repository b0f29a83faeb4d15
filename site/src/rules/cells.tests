fn outline(text: Str) -> List<Text> {
  rows_of(text).map(row => "{row.line}: {row.cells.join("|")}")
}

test "each line has its own separator, and blank lines keep their numbers" {
  expect outline("a\tb,c\r\n\r\nd,e、f\n,,\ng，h\ni、j")
    == ["1: a|b,c", "3: d|e、f", "5: g|h", "6: i|j"]
}

test "a spreadsheet's quotes are understood" {
  expect outline("\"a,b\",c\nd\t\"e\nf\"\tg\nh") == ["1: a,b|c", "2: d|e\nf|g", "4: h"]
}

test "stray quotes don't swallow the rows between them" {
  expect outline("a,\"b\nc,d\ne,f\"") == ["1: a|\"b", "2: c|d", "3: e|f\""]
  expect outline("a\t\"\tx\nb\t\"\ty") == ["1: a|\"|x", "2: b|\"|y"]
}

test "quotes that end one row and start the next don't join them" {
  expect outline("班\t氏名\t備考\n1\t林\t\"\n\"\t森\t")[1..] == ["2: 1|林|\"", "3: \"|森|"]
}

test "a CSV file's cell may have a line break wherever it is, and a comma beside it" {
  expect outline("a,b,c\n\"山田\n太郎\",1-2-3,×")[1..] == ["2: 山田\n太郎|1-2-3|×"]
  expect outline("a,b,c\n山田,\"杖,あり\n透析\",×")[1..] == ["2: 山田|杖,あり\n透析|×"]
}

test "a rewritten row keeps its quotes" {
  text = "\"a \"\"b\"\"\",\"x,y\",○"
  expect outline(with_row(text, rows_of(text)[0])) == outline(text)
}

test "a row is rewritten, inserted or removed without touching the others" {
  text = "a,b\n\nc,\"d\ne\"\nf\tg"
  row = rows_of(text)[1]
  expect with_row(text, Row { ..row, cells: ["x,y", "z"] }) == "a,b\n\n\"x,y\",z\nf\tg"
  expect with_row(text, Row { ..row, height: 0, cells: ["x"] }) == "a,b\n\nx\nc,\"d\ne\"\nf\tg"
  expect without_row(text, row) == "a,b\n\nf\tg"
}

type Piece = word | comma | tab | quote | line_break

test "every line with a word on it is in exactly one row" (pieces: List<Piece>) {
  text = pieces
    .map(piece => match piece {
      :word => "a"
      :comma => ","
      :tab => "\t"
      :quote => "\""
      :line_break => "\n"
    })
    .join("")
  rows = rows_of(text)
  for index, line in text.lines() {
    if line.has('a') {
      expect rows.count(row => row.line <= index + 1 < row.line + row.height) == 1
    }
  }

  expect rows.sum(row => row.cells.sum(cell => cell.count("a"))) == text.count("a")
}

// What a cell may have between its words. With more separators than a row has, a cell's second line
// couldn't be told from a row.
const fillings: List<Text> = ["", " ", ",", "\t", "、", "\"", "\n", ",\n", "\t\n", "\n\n"]

type Filling = Int where 0 <= it < 10

fn cells_read(text: Str) -> List<List<Text>> { rows_of(text).map(row => row.cells) }

test "a table is read back as a spreadsheet saved it, and again once a row is rewritten" (
  rows: List<(Filling, Int)>,
  has_commas: Bool,
) {
  separator = if has_commas { "," } else { "\t" }
  var table: List<List<Text>> = [["a", "b", "c"]]
  for (filling, column) in rows {
    var cells: List<Text> = ["x", "y", "z"]
    cells[column.floor_mod(3)] = "v{fillings[filling]}w"
    table.push(cells)
  }

  text = table
    .map(
      cells => cells
        .map(cell => if cell.size == 1 { Text(cell) } else { "\"{cell.replace("\"", "\"\"")}\"" })
        .join(separator)
    )
    .join("\n")
  expect cells_read(text) == table
  for row in rows_of(text) { expect cells_read(with_row(text, row)) == table }
}

test "wherever two stray quotes are, each full line stays a row of its own" {
  for first in 0..9 {
    for second in first + 1..9 {
      cells = List.filled_by(9, at => if at == first or at == second { "\"" } else { "x" })
      lines = cells.chunks(3).map(row => row.join("\t"))
      expect rows_of("a\tb\tc\n{lines.join("\n")}").map(row => row.line) == [1, 2, 3, 4]
    }
  }
}
