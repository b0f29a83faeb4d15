// Cuts pasted text into rows and cells. A CSV reader would let one stray quote swallow the
// households below it, so this goes a line at a time, and each line has its own separator.
import csv
import unicode

// The most lines that one row can take, when its cells have line breaks in them.
const tallest_row = 12

// `line` counts from 1, as the editor does.
pub data Row { line: Int, height: Int, separator: csv.Separator, cells: List<Text> }

pub fn Row.cell(self, column: Int) -> Str { unicode.trim(@cells.get(column) else "") }

pub fn rows_of(text: Str) -> List<Row> {
  lines = text.lines()
  var rows = List<Row>(), at = 0
  while at < lines.size {
    row = first_row(lines[at..], at + 1)
    at += row.height
    if row.cells.any(cell => not unicode.trim(cell).is_empty()) { rows.push(row) }
  }

  rows
}

fn first_row(lines: [Str], line: Int) -> Row {
  require not lines.is_empty()
  claim 1 <= result.height <= lines.size

  first = lines[0]
  if not first.has('\t') and not first.has(',') {
    if first.contains("，") { return plain_row(first.split_text("，"), line, ',') }
    if first.contains("、") { return plain_row(first.split_text("、"), line, ',') }
  }

  separator: csv.Separator = if first.has(',') and not first.has('\t') { ',' } else { '\t' }
  if first.has('"') {
    for height in 1..=min(lines.size, tallest_row) {
      cells = quoted_cells(lines[..height], separator) else continue
      return Row { line, height, separator, cells }
    }
  }

  plain_row(first.split(separator).list(), line, separator)
}

fn plain_row(cells: [Str], line: Int, separator: csv.Separator) -> Row {
  Row { line, height: 1, separator, cells: cells.map(cell => Text(cell)) }
}

// Returns none unless the lines are just one row. A cell that has both a line break and the
// separator is more likely to be two rows with stray quotes.
fn quoted_cells(lines: [Str], separator: csv.Separator) -> List<Text>? {
  rows = csv.rows(lines.join("\n"), separator) catch _ { return none }
  [cells] = rows[..] else return none
  if cells.any(cell => cell.has('\n') and cell.has(separator)) { none } else { cells }
}

// Returns the text with `row` in place of the lines that it stands on. If its height is 0, it's
// inserted.
pub fn with_row(text: Str, row: Row) -> Text {
  written = row.cells.map(cell => quote(cell, row.separator)).join("{Char(row.separator)}")
  splice(text, row, [written])
}

pub fn without_row(text: Str, row: Row) -> Text { splice(text, row, []) }

fn splice(text: Str, row: Row, replacement: [Text]) -> Text {
  lines = text.lines().map(line => Text(line))
  (
    lines[..row.line - 1].list() + replacement.list() + lines[row.line - 1 + row.height..].list()
  ).join("\n")
}

fn quote(cell: Str, separator: csv.Separator) -> Text {
  if not cell.has(separator) and not cell.has('\n') and not cell.starts_with("\"") { return cell }
  "\"" + cell.replace("\"", "\"\"") + "\""
}
