// Cuts the roster into its lists, and settles what each of their columns means.
import ./cells { Row }
import ./column_guesses
import ./consent { Veto }
import ./heading_rows
import ./headings { Heading, Role }

pub data Column {
  role: Role,
  // Whether it has no role because of a remark, as in 電話(緊急連絡先). What it holds may be
  // someone else's.
  is_unread: Bool = false,
  veto: Veto? = none,
}

// Rows that share their columns. Two lists that are pasted one after the other are two sections.
pub data Section { heading: Row?, columns: List<Column>, rows: List<Row> }

pub fn sections_of(text: Str) -> List<Section> {
  var sections = List<Section>(), roles_above = List<Role>()
  for row in cells.rows_of(text) {
    if heading_rows.is_heading(row, roles_above) {
      section = Section {
        heading: row,
        columns: row.cells.map(cell => column_under(headings.parse(cell))),
        rows: [],
      }

      roles_above = section.roles()
      sections.push(section)
    } else if edit sections.last() is some(section) {
      section.rows.push(row)
    } else {
      sections.push(Section { heading: none, columns: [], rows: [row] })
    }
  }

  for edit section in sections {
    if section.heading is none {
      section.columns = column_guesses.roles_in(section.rows).map(role => Column { role })
    } else if not section.has(:address) {
      section.guess_address()
    }
  }

  sections
}

fn column_under(heading: Heading) -> Column {
  role = heading.read_as()
  Column { role, is_unread: heading.has_unknown_remark, veto: veto_under(heading, role) }
}

// 同意撤回 is about both, and is for withdrawals. A group's column can object, as 班(同意者のみ)
// does, but it can't be for withdrawals, or every group's number would be one.
fn veto_under(heading: Heading, role: Role) -> Veto? {
  match role {
    :unused if heading.is_about_withdrawal() => :withdrawal
    :unused | :group if heading.is_about_consent() => :objection
    else => none
  }
}

// A column that's guessed to be the address is only that, and no longer has a veto.
fn Section.guess_address(edit self) {
  candidates = List.filled_by(@columns.size, at => at).filter(at => @columns[at].may_be_address())
  if column_guesses.address_among(candidates, @rows) is some(at) {
    @columns[at] = Column { role: :address }
  }
}

// A contact's address would pass for the household's, and so would a withdrawal's date, such as
// 27-1-5.
fn Column.may_be_address(self) -> Bool {
  @role is :unused and not @is_unread and @veto is not some(:withdrawal)
}

pub fn Section.roles(self) -> List<Role> { @columns.map(column => column.role) }

// The position of the leftmost column with this role.
pub fn Section.find(self, role: Role) -> Int? { @columns.find_where(column => column.role == role) }

pub fn Section.has(self, role: Role) -> Bool { @find(role) is not none }

// If there are several, only the leftmost is read.
pub fn Section.group_column(self) -> Int? { @find(:group) }
