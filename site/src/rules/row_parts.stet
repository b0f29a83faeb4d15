// Reads the parts of a row that a ditto in the next row may depend on: its name, its address, its
// group and whether it asks for help.
import ./cells { Row }
import ./columns { Section }
import ./groups { GroupNumber }
import ./headings { Role }
import ./numerals
import ./slips
import ./spelling

// The row's cells in the columns with this role, apart from the blanks.
pub fn cells_for(wanted: Role, row: Row, section: Section) -> List<Text> {
  var found = List<Text>()
  for at, column in section.columns {
    cell = row.cell(at)
    if column.role == wanted and not cell.is_empty() { found.push(cell.replace("\n", " ")) }
  }

  found
}

pub fn name_in(row: Row, section: Section) -> Text { cells_for(:full_name, row, section).join(" ") }

// It ends in doubt at the first cell that may have a private number.
pub fn address_in(row: Row, section: Section) -> Text {
  var parts = List<Text>()
  for wanted in [Role.address, :building, :room] {
    for at, column in section.columns {
      if column.role != wanted or row.cell(at).is_empty() { continue }
      if slips.may_have_stray_number(row, at, section) {
        return (parts + [slips.doubt_mark]).join(" ")
      }

      cell = row.cell(at).replace("\n", " ")
      parts.push(if wanted is :room { marked_as_room(cell) } else { cell })
    }
  }

  parts.join(" ")
}

fn marked_as_room(cell: Str) -> Text {
  if numerals.trailing(spelling.tidy(cell)) is none { cell } else { "{cell}号室" }
}

// A group is printed without consent, and in a row that has slipped, it may be a number of people.
pub fn group_in(row: Row, section: Section) -> GroupNumber? {
  claim if row.cells.size != section.columns.size { result is none }

  if not slips.is_whole(row, section) { return none }
  groups.parse(row.cell(try section.group_column()))
}

const no_help_words: [Str] = [
  "なし", "ない", "無", "無し", "特になし", "特にない", "特に無し", "不要", "不要です", "いいえ",
  "否", "×", "✕", "✖", "☓", "x", "-", "/", "0", "no", "none", "false",
]

const full_stops: [Str] = ["。", "."]

// Anything but a plain no counts, since a few spare minutes cost less than too few.
pub fn asks_for_help(cell: Str) -> Bool {
  text = spelling.tidy(cell).lower_ascii()
  not cell.is_empty() and not no_help_words.has(spelling.without_suffix(text, full_stops) else text)
}
