// Turns the pasted text into entries, one for each row that isn't a heading.
import ./address
import ./cells { Row }
import ./columns { Section }
import ./consent { Consent, Detail, Veto }
import ./dittos
import ./groups { GroupNumber }
import ./headings { Role }
import ./numerals
import ./spelling

pub data Entry {
  line: Int,
  address: Text,
  name: Text = "",
  people: Text = "",
  phone: Text = "",
  // It's none unless someone there needs help, and empty if the row says so with just a ditto.
  help: Text? = none,
  consent: Consent = :unrecorded,
  group: GroupNumber? = none,
  // Whether a column with no role calls this row a leader. It leads nothing without a group.
  is_marked: Bool = false,
  // One for each of its cells that objects or withdraws. Any of them makes the whole row a no.
  vetoes: List<Veto> = [],
  // Whether the row has more or fewer cells than there are columns.
  may_have_slipped: Bool = false,
  // Whether any of its address is another row's, and so isn't covered by its own consent.
  has_ditto: Bool = false,
}

// Returns none if the row doesn't give this detail.
pub fn Entry.detail(self, detail: Detail) -> Text? {
  match detail {
    :name => unless_empty(@name)
    :people => unless_empty(@people)
    :phone => unless_empty(@phone)
    :help => @help
  }
}

fn unless_empty(text: Str) -> Text? {
  if text.is_empty() { none } else { Text(text) }
}

const between_phones = " / "

// A row's phone has a part for each of its columns. One with no digit, such as なし, can't be rung.
pub fn numbers_in(phone: Str) -> List<Text> {
  parts = phone.split_text(between_phones).map(part => Text(part))
  parts.filter(part => spelling.key_of(part).bytes.any(c => c.is_digit()))
}

const no_help_words: [Str] = [
  "なし", "ない", "無", "無し", "特になし", "特にない", "特に無し", "不要", "不要です", "いいえ",
  "否", "×", "✕", "✖", "☓", "x", "-", "/", "0", "no", "none", "false",
]

const full_stops: [Str] = ["。", "."]

pub fn entries_of(sections: [Section]) -> List<Entry> {
  sections.flat_map(section => {
    rows = dittos.written_out(section)
    List.filled_by(rows.size, at => entry_of(rows[at], section.rows[at], section))
  })
}

pub fn is_part_of_address(role: Role) -> Bool { role is :address | :building | :room }

// A no or an "only" objects, and nearly anything withdraws.
spec fn casts(veto: Veto, cell: Str) -> Bool {
  (veto is :objection and consent.parse(cell) is :refused | :only(_))
    or (veto is :withdrawal and consent.is_withdrawal(cell))
}

// `own` is the row before its dittos were written out.
fn entry_of(row: Row, own: Row, section: Section) -> Entry {
  // A row that objects or withdraws shares nothing, and objects to everything, whatever says yes.
  claim every at, column in section.columns {
    if column.veto is some(veto) and casts(veto, row.cell(at)) {
      result.vetoes.has(veto)
        and result.consent is :refused | :unreadable
        and every detail: Detail {
          not result.consent.allows(detail) and result.consent.objects_to(detail)
        }
    }
  }

  // Nothing else changes the answer in its consent columns.
  claim result.consent == consent_in(row, section)
    or any at, column in section.columns { column.veto is some(veto) and casts(veto, row.cell(at)) }

  answer = consent_in(row, section)
  vetoes = vetoes_in(row, section)
  needs = cells_for(:help, row, section).filter(cell => asks_for_help(cell))
  Entry {
    line: row.line,
    address: address_in(row, section),
    name: name_in(row, section),
    people: spelling.tidy(without_dittos(cells_for(:people, row, section)).join(" ")),
    phone: spelling.tidy(without_dittos(cells_for(:phone, row, section)).join(between_phones)),
    help: if needs.is_empty() { none } else { without_dittos(needs).join(" / ") },
    consent: if vetoes.is_empty() or answer is :unreadable { answer } else { :refused },
    group: group_in(row, section),
    is_marked: cells_for(:unused, row, section).any(cell => groups.is_leader_mark(cell)),
    vetoes,
    may_have_slipped: row.cells.size != section.columns.size,
    has_ditto: dittos.are_in_address(own, section),
  }
}

fn vetoes_in(row: Row, section: Section) -> List<Veto> {
  var vetoes = List<Veto>()
  for at, column in section.columns {
    if column.veto is some(veto) and veto.is_cast_by(row.cell(at)) { vetoes.push(veto) }
  }

  vetoes
}

fn without_dittos(cells: [Text]) -> List<Text> {
  cells.filter(cell => not dittos.has_no_words(cell))
}

pub fn name_in(row: Row, section: Section) -> Text { cells_for(:full_name, row, section).join(" ") }

// A group is printed without consent, and in a row that has slipped, it may be a number of people.
pub fn group_in(row: Row, section: Section) -> GroupNumber? {
  claim if row.cells.size != section.columns.size { result is none }

  if row.cells.size != section.columns.size { return none }
  groups.parse(row.cell(try section.group_column()))
}

fn cells_for(wanted: Role, row: Row, section: Section) -> List<Text> {
  var found = List<Text>()
  for at, column in section.columns {
    cell = row.cell(at)
    if column.role == wanted and not cell.is_empty() { found.push(cell.replace("\n", " ")) }
  }

  found
}

// It ends in a ? at the first cell that may have a private number, which leaves it unclear.
pub fn address_in(row: Row, section: Section) -> Text {
  var parts = List<Text>()
  for wanted in [Role.address, :building, :room] {
    for at, column in section.columns {
      if column.role != wanted or row.cell(at).is_empty() { continue }
      if may_have_stray_number(row, at, section) { return (parts + ["?"]).join(" ") }
      cell = row.cell(at).replace("\n", " ")
      parts.push(if wanted is :room { marked_as_room(cell) } else { cell })
    }
  }

  parts.join(" ")
}

// In a row with too many or too few cells, 2 people could pass for room 2, and so could the end of
// a name such as 健二.
pub fn may_have_stray_number(row: Row, column: Int, section: Section) -> Bool {
  if is_in_place(row, column, section) { return false }

  cell = row.cell(column)
  (_, numeral) = numerals.trailing(spelling.tidy(cell)) else return false
  if numeral.value >= 100 or address.parse(cell).numbers().size > 1 { return false }

  missing = section.columns.size - row.cells.size
  for source in max(column + min(missing, 0), 0)..=column + max(missing, 0) {
    role = section.columns[source].role
    if role is :people | :full_name | :group
        or (role is :unused and section.may_hold_marks(source)) {
      return true
    }
  }

  false
}

// Whether a cell is surely this column's. A short row has lost nothing before its consent, if that
// has an answer that no other column gave.
pub fn is_in_place(row: Row, column: Int, section: Section) -> Bool {
  if row.cells.size == section.columns.size { return true }
  consent_column = section.find(:consent) else return false
  column < consent_column
    and consent_in(row, section) is not :unrecorded | :unreadable
    and not section.may_hold_marks(consent_column + 1)
}

fn marked_as_room(cell: Str) -> Text {
  if numerals.trailing(spelling.tidy(cell)) is none { cell } else { "{cell}号室" }
}

// Anything but a plain no counts, since a few spare minutes cost less than too few.
pub fn asks_for_help(cell: Str) -> Bool {
  text = spelling.tidy(cell).lower_ascii()
  not cell.is_empty() and not no_help_words.has(spelling.without_suffix(text, full_stops) else text)
}

// This leaves out the vetoes, which don't show that a row is in place.
pub fn consent_in(row: Row, section: Section) -> Consent {
  // No cell is overruled: unless the row isn't understood, its answer is that of each consent cell.
  claim every at, column in section.columns {
    if column.role is :consent and result is not :unreadable {
      result == consent.parse(row.cell(at))
    }
  }

  // A whole row is understood if its consent cells all say one thing that is.
  claim every at, column in section.columns {
    if column.role is :consent and row.cells.size == section.columns.size {
      result == consent.parse(row.cell(at)) or any other_at, other in section.columns {
        other.role is :consent and consent.parse(row.cell(other_at)) != consent.parse(row.cell(at))
      }
    }
  }

  // A stray comma moves the later cells along, and then the "yes" under consent is another
  // column's.
  missing = section.columns.size - row.cells.size
  if missing < 0
      and section.columns.any(column => column.role is :consent or column.veto is not none) {
    return :unreadable
  }

  answer = common_answer(row, section)
  if missing <= 0 or answer is :refused { return answer }

  // A short row may only have left off its last cells, or may have lost an earlier one. It's read
  // as it stands, unless that could print something private.
  for at, column in section.columns {
    if column.role is not :consent { continue }
    if has_no_before(row, at, missing) { return :unreadable }
    if answer is :unrecorded { continue }
    if section.may_hold_marks(at + 1) or may_print_next_cell(row, at, section, answer) {
      return :unreadable
    }
  }

  answer
}

// What all of a row's consent cells say. If they differ, even by a blank, it isn't understood.
fn common_answer(row: Row, section: Section) -> Consent {
  first = section.find(:consent) else return :unrecorded
  answer = consent.parse(row.cell(first))
  differs = any at in first + 1..section.columns.size {
    section.columns[at].role is :consent and consent.parse(row.cell(at)) != answer
  }

  if differs { :unreadable } else { answer }
}

// Whether a no or an "only" is where the missing cells would have moved it from this column.
fn has_no_before(row: Row, column: Int, missing: Int) -> Bool {
  for earlier in max(column - missing, 0)..column {
    if consent.is_no_or_only(row.cell(earlier)) { return true }
  }

  false
}

// Whether a cell after the consent would be printed, though it may be a private column's.
fn may_print_next_cell(row: Row, consent_at: Int, section: Section, answer: Consent) -> Bool {
  for at in consent_at + 1..max(row.cells.size, consent_at + 1) {
    is_shown = is_printed(section.columns[at].role, answer) and not row.cell(at).is_empty()
    if is_shown and not is_printed(section.columns[at + 1].role, answer) { return true }
  }

  false
}

fn is_printed(role: Role, answer: Consent) -> Bool {
  match role {
    :address | :building | :room => true
    :full_name => answer.allows(:name)
    :people => answer.allows(:people)
    :phone => answer.allows(:phone)
    :help => answer.allows(:help)
    :consent | :group | :unused => false
  }
}
