// The rules for a row with too many or too few cells, any of which may have slipped into another
// column. A short row may only have left off its last cells, so the page distrusts just what could
// print something private, or send a team to the wrong door.
import ./address
import ./answers
import ./cells { Row }
import ./columns { Section }
import ./consent { Consent }
import ./groups
import ./headings { Role }
import ./numerals
import ./spelling

// The roster's text is the page's only record, so a doubt that has to outlast its cause is written
// down, with this mark. Nothing that ends in it can be read: an address is then unclear, a consent
// isn't understood, a group's cell gives no group, and a ditto repeats nothing. It ends:
// - an address, in place of a number that may have slipped in (`row_parts.address_in`);
// - a ditto whose meaning is unknown or private (`dittos`);
// - a short row's consent and group, once the row no longer looks short (`filled_out`).
pub const doubt_mark = "?"

// It's negative for a long row.
fn missing_from(row: Row, section: Section) -> Int { section.columns.size - row.cells.size }

pub fn is_whole(row: Row, section: Section) -> Bool { missing_from(row, section) == 0 }

// The answer in a row's consent columns, which isn't understood if it may be another column's. This
// leaves out the vetoes, which don't show that a row is in place.
pub fn consent_in(row: Row, section: Section) -> Consent {
  // No cell is overruled: unless the row isn't understood, its answer is that of each consent cell.
  claim every at, column in section.columns {
    if column.role is :consent and result is not :unreadable {
      result == consent.parse(row.cell(at))
    }
  }

  // A whole row is understood if its consent cells all say one thing that is.
  claim every at, column in section.columns {
    if column.role is :consent and row.cells.size == section.columns.size {
      result == consent.parse(row.cell(at)) or any other_at, other in section.columns {
        other.role is :consent and consent.parse(row.cell(other_at)) != consent.parse(row.cell(at))
      }
    }
  }

  // A stray comma moves the later cells along, and then the "yes" under consent is another
  // column's.
  missing = missing_from(row, section)
  if missing < 0
      and section.columns.any(column => column.role is :consent or column.veto is not none) {
    return :unreadable
  }

  answer = answers.consent_as_written(row, section)
  if missing > 0 and is_doubtful_if_short(answer, row, section) { :unreadable } else { answer }
}

// A short row is read as it stands, unless that could print something private.
fn is_doubtful_if_short(answer: Consent, row: Row, section: Section) -> Bool {
  if answer is :refused { return false }
  for at, column in section.columns {
    if column.role is not :consent { continue }
    if has_no_before(row, at, missing_from(row, section)) { return true }
    if answer is :unrecorded { continue }
    if may_hold_marks(at + 1, section) or may_print_next_cell(row, at, section, answer) {
      return true
    }
  }

  false
}

// Whether a no or an "only" is where the missing cells would have moved it from this column.
fn has_no_before(row: Row, at: Int, missing: Int) -> Bool {
  for earlier in max(at - missing, 0)..at {
    if consent.is_no_or_only(row.cell(earlier)) { return true }
  }

  false
}

// Whether a cell after the consent would be printed, though it may be a private column's.
fn may_print_next_cell(row: Row, consent_at: Int, section: Section, answer: Consent) -> Bool {
  for at in consent_at + 1..max(row.cells.size, consent_at + 1) {
    is_shown = is_printed(section.columns[at].role, answer) and not row.cell(at).is_empty()
    if is_shown and not is_printed(section.columns[at + 1].role, answer) { return true }
  }

  false
}

fn is_printed(role: Role, answer: Consent) -> Bool {
  match role {
    :address | :building | :room => true
    :full_name => answer.allows(:name)
    :people => answer.allows(:people)
    :phone => answer.allows(:phone)
    :help => answer.allows(:help)
    :consent | :group | :unused => false
  }
}

// Whether a column may be filled in with ○ or あり. Any that the page doesn't know may be, and so
// may a group's, whose words aren't read.
fn may_hold_marks(at: Int, section: Section) -> Bool {
  column = section.columns.get(at) else return false
  is_for_notes = section.heading is some(row) and headings.parse(row.cell(at)).is_for_notes()
  column.role is :help | :consent | :group | :unused and not is_for_notes
}

// Whether a cell is surely this column's. A short row has lost nothing before its consent, if that
// has an answer that no other column gave.
pub fn is_in_place(row: Row, at: Int, section: Section) -> Bool {
  if is_whole(row, section) { return true }
  consent_at = section.find(:consent) else return false
  at < consent_at
    and consent_in(row, section) is not :unrecorded | :unreadable
    and not may_hold_marks(consent_at + 1, section)
}

// In a row with too many or too few cells, 2 people could pass for room 2, and so could the end of
// a name such as 健二.
pub fn may_have_stray_number(row: Row, at: Int, section: Section) -> Bool {
  if is_in_place(row, at, section) { return false }

  cell = row.cell(at)
  (_, numeral) = numerals.trailing(spelling.tidy(cell)) else return false
  if numeral.value >= 100 or address.parse(cell).numbers().size > 1 { return false }

  missing = missing_from(row, section)
  for source in max(at + min(missing, 0), 0)..=at + max(missing, 0) {
    role = section.columns[source].role
    if role is :people | :full_name | :group
        or (role is :unused and may_hold_marks(source, section)) {
      return true
    }
  }

  false
}

// Returns the row with a blank for each cell that it lacks, and with its doubts written down.
pub fn filled_out(row: Row, section: Section) -> Row {
  var filled = copy row
  missing = missing_from(row, section)
  if missing <= 0 { return filled }

  filled.cells.grow_by(missing, "")
  if section.find(:consent) is some(at)
      and consent_in(filled, section) != consent_in(row, section) {
    filled.cells[at].add(doubt_mark)
  }

  // What now reads as its group may be a number of people.
  if section.group_column() is some(at)
      and (groups.parse(row.cell(at)) is not none or spelling.is_ditto(row.cell(at))) {
    filled.cells[at].add(doubt_mark)
  }

  filled
}
