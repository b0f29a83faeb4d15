// Cuts the roster into its lists, and settles what each of their columns holds.
import ./cells { Row }
import ./column_guesses { guess_roles, is_address, likeliest }
import ./heading_rows
import ./headings { Heading, Role }

// Rows that share their columns. Two lists that are pasted one after the other are two sections.
pub data Section {
  heading: Row?,
  roles: List<Role>,
  rows: List<Row>,
  // These have no detail, but a heading such as 同意(電話), so a no in one counts and a yes
  // doesn't.
  objecting_columns: List<Int> = [],
  // These have no role, but a heading such as 同意撤回, so nearly anything in one is a no.
  withdrawal_columns: List<Int> = [],
  // These have no role because of a remark, as in 電話(緊急連絡先). What they hold may be someone
  // else's.
  unread_columns: List<Int> = [],
}

pub fn sections_of(text: Str) -> List<Section> {
  var sections = List<Section>()
  for row in cells.rows_of(text) {
    if heading_rows.is_heading(row, sections.last()?.roles else []) {
      sections.push(Section {
        heading: row,
        roles: row.cells.map(cell => headings.parse(cell).read_as()),
        rows: [],
      })
    } else if edit sections.last() is some(section) {
      section.rows.push(row)
    } else {
      sections.push(Section { heading: none, roles: [], rows: [row] })
    }
  }

  for edit section in sections {
    section.unread_columns = section.columns_headed(heading => heading.has_unknown_remark)
    section.withdrawal_columns = section
      .columns_headed(heading => heading.is_about_withdrawal())
      .filter(column => section.roles[column] is :unused)

    // A contact's address would pass for the household's, and so would a date such as 27-1-5.
    never_guessed = section.unread_columns + section.withdrawal_columns
    if section.heading is none {
      section.roles = guess_roles(section.rows)
    } else if not section.roles.has(:address)
        and likeliest(section.rows, section.roles, is_address, except: never_guessed)
          is some(column) {
      section.roles[column] = :address
    }

    section.objecting_columns = section
      .columns_headed(heading => heading.is_about_consent())
      .filter(column => {
        section.roles[column] is :unused | :group and not section.withdrawal_columns.has(column)
      })
  }

  sections
}

fn Section.columns_headed(self, passes: fn(Heading) -> Bool) -> List<Int> {
  heading = @heading else return []
  List
    .filled_by(@roles.size, column => column)
    .filter(column => passes(headings.parse(heading.cell(column))))
}

// Whether a column may be filled in with ○ or あり. Any that the page doesn't know may be, and so
// may a group's, whose words aren't read.
pub fn Section.may_hold_marks(self, column: Int) -> Bool {
  role = @roles.get(column) else return false
  is_for_notes = @heading is some(row) and headings.parse(row.cell(column)).is_for_notes()
  role is :help | :consent | :group | :unused and not is_for_notes
}

// If there are several, only the leftmost is read.
pub fn Section.group_column(self) -> Int? { @roles.find(:group) }
