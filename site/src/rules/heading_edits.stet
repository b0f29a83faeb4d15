// Rewrites a list's headings, when the secretary chooses a column's role or a list needs an address
// column. Each change gives the roster's new text.
import ./cells { Row }
import ./columns { Section, sections_of }
import ./headings { Role }

// A row of headings is known by its address column, so the last of those has to stay. If it has
// none, it's known by its names.
pub fn can_change(section: Section, column: Int) -> Bool {
  roles = section.roles()
  if not roles.has(:address) { return roles[column] is not :full_name }
  roles[column] is not :address or roles.count(role => role is :address) > 1
}

// Returns the text with a heading that gives the column this role. The choice is kept in the text,
// so that it can't carry over to the next roster that's pasted.
pub fn with_role(text: Str, section: Section, column: Int, role: Role) -> Text {
  var heading = copy section.heading else {
    Row { ..section.rows[0], height: 0, cells: section.roles().map(known => Text(known.heading)) }
  }

  // The change may take away the words by which the row was known for headings.
  if role is not :address
      and section.find(:address) is some(at)
      and headings.parse(heading.cells[at]).looks_like is none {
    heading.cells[at] = Role.address.heading
  }

  heading.cells[column] = role.heading
  changed = cells.with_row(text, heading)
  if sections_of(changed).any(other => other.heading?.line == heading.line) { return changed }

  // What's left has only remarks after its words, as a household's answers might. A plain 住所
  // makes it headings again.
  at = heading.cells.find_where(cell => headings.parse(cell).read_as() is :address)
    else return with_address_column(text, Section { ..section, heading })
  heading.cells[at] = Role.address.heading
  cells.with_row(text, heading)
}

// Returns the text with a blank address column added to a section that has headings.
pub fn with_address_column(text: Str, section: Section) -> Text {
  heading = section.heading else panic("without headings, an address column is always guessed")
  var widened = Text(text)
  for row in reverse section.rows {
    // A long row's spare cells stay out of the new column, where they would be printed.
    var wider = copy row
    wider.cells.insert(min(row.cells.size, heading.cells.size), "")
    widened = cells.with_row(widened, wider)
  }

  cells.with_row(widened, Row { ..heading, cells: heading.cells + [Role.address.heading] })
}
