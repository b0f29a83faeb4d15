// Cuts pasted text into rows and cells. A CSV reader would let one stray quote swallow the
// households below it, so this goes a line at a time, and each line has its own separator.
import csv
import unicode

// The most lines that one row can take, when its cells have line breaks in them.
const tallest_row = 12

// `line` counts from 1, as the editor does.
pub data Row { line: Int, height: Int, separator: csv.Separator, cells: List<Text> }

pub fn Row.cell(self, column: Int) -> Str { unicode.trim(@cells.get(column) else "") }

pub fn rows_of(text: Str) -> List<Row> {
  lines = text.lines()
  var rows = List<Row>(), at = 0
  while at < lines.size {
    row = first_row(lines[at..], at + 1, rows.last()?.cells.size else 0)
    at += row.height
    if row.cells.any(cell => not unicode.trim(cell).is_empty()) { rows.push(row) }
  }

  rows
}

// `width` is the number of cells in the row above.
fn first_row(lines: [Str], line: Int, width: Int) -> Row {
  require not lines.is_empty()
  claim 1 <= result.height <= lines.size

  first = lines[0]
  separator: csv.Separator = if first.has(',') and not first.has('\t') { ',' } else { '\t' }
  if first.has('"') {
    // What's inside the quotes may have made the wrong separator look likely.
    other: csv.Separator = if separator == ',' { '\t' } else { ',' }
    for height in 1..=min(lines.size, tallest_row) {
      if quoted_cells(lines[..height], separator, width) is some(cells) {
        return Row { line, height, separator, cells }
      }

      if quoted_cells(lines[..height], other, width) is some(cells) and cells.size > 1 {
        return Row { line, height, separator: other, cells }
      }
    }
  }

  if not first.has('\t') and not first.has(',') {
    if first.contains("，") { return plain_row(first.split_text("，"), line, ',') }
    if first.contains("、") { return plain_row(first.split_text("、"), line, ',') }
  }

  plain_row(first.split(separator).list(), line, separator)
}

fn plain_row(cells: [Str], line: Int, separator: csv.Separator) -> Row {
  Row { line, height: 1, separator, cells: cells.map(cell => Text(cell)) }
}

// Returns none unless the lines are just one row.
fn quoted_cells(lines: [Str], separator: csv.Separator, width: Int) -> List<Text>? {
  rows = csv.rows(lines.join("\n"), separator) catch _ { return none }
  [cells] = rows[..] else return none

  // These are the cells that two stray quotes make. The row above shows whether they did.
  has_rows_inside = cells.any(cell => cell.has('\n') and cell.has(separator))
  has_quote_alone = cells.any(cell => cell.starts_with("\n") or cell.ends_with("\n"))
  are_full_rows = lines.count(line => line.split(separator).list().size >= max(width, 2)) > 1
  if has_rows_inside and (are_full_rows or cells.size != width or width == 1) { return none }
  if has_quote_alone and are_full_rows and width > 1 { return none }
  cells
}

// Returns the text with `row` in place of the lines that it stands on. If its height is 0, it's
// inserted.
pub fn with_row(text: Str, row: Row) -> Text {
  written = row.cells.map(cell => quote(cell, row.separator)).join("{Char(row.separator)}")
  splice(text, row, [written])
}

pub fn without_row(text: Str, row: Row) -> Text { splice(text, row, []) }

fn splice(text: Str, row: Row, replacement: [Text]) -> Text {
  lines = text.lines().map(line => Text(line))
  (
    lines[..row.line - 1].list() + replacement.list() + lines[row.line - 1 + row.height..].list()
  ).join("\n")
}

fn quote(cell: Str, separator: csv.Separator) -> Text {
  if not cell.has(separator) and not cell.bytes.any(c => c is '\t' | '\n' | '"') { return cell }
  "\"" + cell.replace("\"", "\"\"") + "\""
}
