// Turns the pasted text into entries, one for each row that isn't a heading.
import ./address
import ./cells { Row }
import ./columns { Section }
import ./consent { Consent, Detail }
import ./dittos
import ./groups { GroupNumber }
import ./headings { Role }
import ./numerals
import ./spelling

pub data Entry {
  line: Int,
  address: Text,
  name: Text = "",
  people: Text = "",
  phone: Text = "",
  // It's none unless someone there needs help, and empty if the row says so with just a ditto.
  help: Text? = none,
  consent: Consent = :unrecorded,
  group: GroupNumber? = none,
  // Whether a column with no role calls this row a leader. It leads nothing without a group.
  is_marked: Bool = false,
  // Whether a column that can only object has done so.
  is_stopped: Bool = false,
  // Whether a column for withdrawals says that its consent was taken back.
  is_withdrawn: Bool = false,
  // Whether the row has more or fewer cells than there are columns.
  may_have_slipped: Bool = false,
  // Whether any of its address is another row's, and so isn't covered by its own consent.
  has_ditto: Bool = false,
}

// Returns none if the row doesn't give this detail.
pub fn Entry.detail(self, detail: Detail) -> Text? {
  match detail {
    :name => unless_empty(@name)
    :people => unless_empty(@people)
    :phone => unless_empty(@phone)
    :help => @help
  }
}

fn unless_empty(text: Str) -> Text? {
  if text.is_empty() { none } else { Text(text) }
}

const between_phones = " / "

// A row's phone has a part for each of its columns. One with no digit, such as なし, can't be rung.
pub fn numbers_in(phone: Str) -> List<Text> {
  parts = phone.split_text(between_phones).map(part => Text(part))
  parts.filter(part => spelling.key_of(part).bytes.any(c => c.is_digit()))
}

const no_help_words: [Str] = [
  "なし", "ない", "無", "無し", "特になし", "特にない", "特に無し", "不要", "不要です", "いいえ",
  "否", "×", "✕", "✖", "☓", "x", "-", "/", "0", "no", "none", "false",
]

const full_stops: [Str] = ["。", "."]

pub fn entries_of(sections: [Section]) -> List<Entry> {
  sections.flat_map(section => {
    rows = dittos.written_out(section)
    List.filled_by(rows.size, at => entry_of(rows[at], section.rows[at], section))
  })
}

pub fn is_part_of_address(role: Role) -> Bool { role is :address | :building | :room }

// `own` is the row before its dittos were written out.
fn entry_of(row: Row, own: Row, section: Section) -> Entry {
  // A no or an "only" in a column that can only object stops every detail, whatever says yes.
  claim every column in section.objecting_columns {
    if consent.parse(row.cell(column)) is :refused | :only(_) {
      result.is_stopped and result.consent is :refused | :unreadable
    }
  }

  // A row that has withdrawn shares nothing, and objects to everything, as a no does.
  claim every column in section.withdrawal_columns {
    if consent.is_withdrawal(row.cell(column)) {
      result.is_withdrawn and every detail: Detail {
        not result.consent.allows(detail) and result.consent.objects_to(detail)
      }
    }
  }

  // Nothing else changes the answer in its consent columns.
  claim result.consent == consent_in(row, section)
    or (any column in section.objecting_columns {
      consent.parse(row.cell(column)) is :refused | :only(_)
    })
    or any column in section.withdrawal_columns { consent.is_withdrawal(row.cell(column)) }

  roles = section.roles
  answer = consent_in(row, section)
  needs = cells_for(:help, row, roles).filter(cell => asks_for_help(cell))
  is_stopped = section.objecting_columns.any(column => is_no_or_only(row.cell(column)))
  is_withdrawn = section.withdrawal_columns.any(column => consent.is_withdrawal(row.cell(column)))
  Entry {
    line: row.line,
    address: address_in(row, section),
    name: name_in(row, section),
    people: spelling.tidy(without_dittos(cells_for(:people, row, roles)).join(" ")),
    phone: spelling.tidy(without_dittos(cells_for(:phone, row, roles)).join(between_phones)),
    help: if needs.is_empty() { none } else { without_dittos(needs).join(" / ") },
    consent: if (is_stopped or is_withdrawn) and answer is not :unreadable {
      :refused
    } else {
      answer
    },
    group: group_in(row, section),
    is_marked: cells_for(:unused, row, roles).any(cell => groups.is_leader_mark(cell)),
    is_stopped,
    is_withdrawn,
    may_have_slipped: row.cells.size != roles.size,
    has_ditto: dittos.are_in_address(own, section),
  }
}

fn without_dittos(cells: [Text]) -> List<Text> {
  cells.filter(cell => not dittos.has_no_words(cell))
}

pub fn name_in(row: Row, section: Section) -> Text {
  cells_for(:full_name, row, section.roles).join(" ")
}

// A group is printed without consent, and in a row that has slipped, it may be a number of people.
pub fn group_in(row: Row, section: Section) -> GroupNumber? {
  claim if row.cells.size != section.roles.size { result is none }

  if row.cells.size != section.roles.size { return none }
  groups.parse(row.cell(try section.group_column()))
}

fn cells_for(wanted: Role, row: Row, roles: [Role]) -> List<Text> {
  var found = List<Text>()
  for column, role in roles {
    cell = row.cell(column)
    if role == wanted and not cell.is_empty() { found.push(cell.replace("\n", " ")) }
  }

  found
}

// It ends in a ? at the first cell that may have a private number, which leaves it unclear.
pub fn address_in(row: Row, section: Section) -> Text {
  var parts = List<Text>()
  for wanted in [Role.address, :building, :room] {
    for column, role in section.roles {
      cell = row.cell(column).replace("\n", " ")
      if role != wanted or cell.is_empty() { continue }
      if may_have_stray_number(row, column, section) { return (parts + ["?"]).join(" ") }
      parts.push(if role is :room { marked_as_room(cell) } else { cell })
    }
  }

  parts.join(" ")
}

// In a row with too many or too few cells, 2 people could pass for room 2, and so could the end of
// a name such as 健二.
pub fn may_have_stray_number(row: Row, column: Int, section: Section) -> Bool {
  if is_in_place(row, column, section) { return false }

  cell = row.cell(column)
  (_, numeral) = numerals.trailing(spelling.tidy(cell)) else return false
  if numeral.value >= 100 or address.parse(cell).numbers().size > 1 { return false }

  missing = section.roles.size - row.cells.size
  for source in max(column + min(missing, 0), 0)..=column + max(missing, 0) {
    role = section.roles[source]
    if role is :people | :full_name | :group
        or (role is :unused and section.may_hold_marks(source)) {
      return true
    }
  }

  false
}

// Whether a cell is surely this column's. A short row has lost nothing before its consent, if that
// has an answer that no other column gave.
pub fn is_in_place(row: Row, column: Int, section: Section) -> Bool {
  if row.cells.size == section.roles.size { return true }
  consent_column = section.roles.find(:consent) else return false
  column < consent_column
    and consent_in(row, section) is not :unrecorded | :unreadable
    and not section.may_hold_marks(consent_column + 1)
}

fn marked_as_room(cell: Str) -> Text {
  if numerals.trailing(spelling.tidy(cell)) is none { cell } else { "{cell}号室" }
}

// Anything but a plain no counts, since a few spare minutes cost less than too few.
pub fn asks_for_help(cell: Str) -> Bool {
  text = spelling.tidy(cell).lower_ascii()
  not cell.is_empty() and not no_help_words.has(spelling.without_suffix(text, full_stops) else text)
}

// This leaves out the columns that can only object or withdraw, which don't show that a row is in
// place.
pub fn consent_in(row: Row, section: Section) -> Consent {
  // No cell is overruled: unless the row isn't understood, its answer is that of each consent cell.
  claim every column, role in section.roles {
    if role is :consent and result is not :unreadable { result == consent.parse(row.cell(column)) }
  }

  // A whole row is understood if its consent cells all say one thing that is.
  claim every column, role in section.roles {
    if role is :consent and row.cells.size == section.roles.size {
      result == consent.parse(row.cell(column)) or any other, other_role in section.roles {
        other_role is :consent and consent.parse(row.cell(other)) != consent.parse(row.cell(column))
      }
    }
  }

  // A stray comma moves the later cells along, and then the "yes" under consent is another
  // column's.
  roles = section.roles
  may_have_answer = roles.has(:consent)
    or not section.objecting_columns.is_empty()
    or not section.withdrawal_columns.is_empty()
  if row.cells.size > roles.size and may_have_answer { return :unreadable }

  answer = common_answer(row, roles)
  if row.cells.size >= roles.size or answer is :refused { return answer }

  // A short row may only have left off its last cells, or may have lost an earlier one. It's read
  // as it stands, unless that could print something private.
  for column, role in roles {
    if role is not :consent { continue }
    if has_no_before(row, column, roles.size - row.cells.size) { return :unreadable }
    if answer is :unrecorded { continue }
    if section.may_hold_marks(column + 1) or may_print_next_cell(row, roles, column, answer) {
      return :unreadable
    }
  }

  answer
}

// What all of a row's consent cells say. If they differ, even by a blank, it isn't understood.
fn common_answer(row: Row, roles: [Role]) -> Consent {
  first = roles.find(:consent) else return :unrecorded
  answer = consent.parse(row.cell(first))
  differs = any column in first + 1..roles.size {
    roles[column] is :consent and consent.parse(row.cell(column)) != answer
  }

  if differs { :unreadable } else { answer }
}

// Whether a no or an "only" is where the missing cells would have moved it from this column.
fn has_no_before(row: Row, column: Int, missing: Int) -> Bool {
  for earlier in max(column - missing, 0)..column {
    if is_no_or_only(row.cell(earlier)) { return true }
  }

  false
}

fn is_no_or_only(cell: Str) -> Bool { consent.parse(cell) is :refused | :only(_) }

// Whether a cell after the consent would be printed, though it may be a private column's.
fn may_print_next_cell(row: Row, roles: [Role], consent_column: Int, answer: Consent) -> Bool {
  for column in consent_column + 1..max(row.cells.size, consent_column + 1) {
    is_shown = is_printed(roles[column], answer) and not row.cell(column).is_empty()
    if is_shown and not is_printed(roles[column + 1], answer) { return true }
  }

  false
}

fn is_printed(role: Role, answer: Consent) -> Bool {
  match role {
    :address | :building | :room => true
    :full_name => answer.allows(:name)
    :people => answer.allows(:people)
    :phone => answer.allows(:phone)
    :help => answer.allows(:help)
    :consent | :group | :unused => false
  }
}
