// Writes out the dittos in names, addresses and groups, and whether one for help means no. Consent,
// a number of people, a phone and words about help are never inherited like that.
import ./address
import ./cells { Row }
import ./columns { Section }
import ./row_parts
import ./slips
import ./spelling { ditto_marks, is_ditto }

// A ditto that repeats nothing. Under help, it's a need with no words.
const unknown = "同上{slips.doubt_mark}"

// An address that has a ditto mark left in it is unclear, and is never quoted.
const borrowed = "(同上)"

// This isn't なし, which in a short row would look like a no that had slipped from the consent.
const no_help = "特になし"

// Whether a cell only points at the row above, and so has nothing to print.
pub fn has_no_words(cell: Str) -> Bool { is_ditto(cell) or cell == unknown }

pub fn written_out(section: Section) -> List<Row> {
  var rows = section.rows
  for at in 1..max(rows.size, 1) {
    rows[at] = written_out_below(rows[at - 1], rows[at], section)
  }

  rows
}

fn written_out_below(above: Row, own: Row, section: Section) -> Row {
  var row = copy own, repeats = List<Int>()
  for at, column in section.columns {
    cell = own.cell(at)
    if column.role is :full_name
        and ditto_marks.has(cell)
        and slips.is_in_place(above, at, section) {
      row.cells[at] = Text(above.cell(at))
    } else if column.role is :help and is_ditto(cell) {
      means_no = slips.is_whole(above, section) and not row_parts.asks_for_help(above.cell(at))
      row.cells[at] = if means_no { no_help } else { unknown }
    } else if section.group_column() == at and is_ditto(cell) {
      gives_group = row_parts.group_in(above, section) is not none
      row.cells[at] = if gives_group { Text(above.cell(at)) } else { unknown }
    } else if column.role.is_part_of_address()
        and repeated(cell, above, at, section) is some(text) {
      row.cells[at] = text
      repeats.push(at)
    }
  }

  // An address mustn't print its household's name, and nor must the next row's copy of it.
  if repeats.is_empty() { return row }
  name = row_parts.name_in(above, section)
  if address.parse(row_parts.address_in(row, section)) is :clear(found) and found.gives_away(name) {
    for at in repeats {
      if spelling.key_of(above.cell(at)).contains(spelling.name_key(name)) {
        row.cells[at] = unknown
      }
    }
  }

  row
}

// A ditto stands for the cell above, or for its town if an address's numbers follow.
fn repeated(cell: Str, above: Row, at: Int, section: Section) -> Text? {
  rest = try spelling.without_prefix(cell, ditto_marks)
  if rest.is_empty() {
    // If the cell above is still a ditto, there was nothing for it to repeat.
    is_doubtful = is_ditto(above.cell(at)) or slips.may_have_stray_number(above, at, section)
    return Text(if is_doubtful { unknown } else { above.cell(at) })
  }

  if address.town_in(rest) != "" or address.parse(rest).numbers().size < 2 { return none }
  (try address.town_in(above.cell(at))) + spelling.tidy(rest)
}

// Whether any of the row's address was another row's.
pub fn are_in_address(row: Row, section: Section) -> Bool {
  any at in 0..section.columns.size {
    section.columns[at].role.is_part_of_address() and has_mark(row.cell(at))
  }
}

// Returns the written-out row, with a mark after each part of its address that was another row's.
pub fn marked(row: Row, own: Row, section: Section) -> Row {
  var kept = copy row
  for at, column in section.columns {
    cell = row.cell(at)
    if column.role.is_part_of_address()
        and cell != own.cell(at)
        and not cell.is_empty()
        and not has_mark(cell) {
      kept.cells[at] = "{cell}{borrowed}"
    }
  }

  kept
}

fn has_mark(cell: Str) -> Bool { ditto_marks.any(mark => cell.contains(mark)) }
